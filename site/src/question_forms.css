.answer-field { flex: 1; min-width: 0 }
.answer-field input { width: 100% }
.answer-rows :global(li) { padding: 0; border: 0; background: none; box-shadow: none }
