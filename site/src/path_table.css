.excerpt { display: block; max-width: min(24rem, 45vw); overflow: hidden; text-overflow: ellipsis; white-space: nowrap }
