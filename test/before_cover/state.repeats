Ø¯E’,Ò- QÛz7šW(qN]‹Ãóx[5ì’kÓÀ¤±Š9*òx