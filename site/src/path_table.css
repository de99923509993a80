.excerpt { display: block; max-width: min(24rem, 45vw); overflow: hidden; text-overflow: ellipsis; white-space: nowrap }
.owner-email { display: block; min-width: 9rem; overflow-wrap: anywhere; white-space: normal }
