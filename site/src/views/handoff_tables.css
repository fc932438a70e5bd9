mark { padding: 0.1em 0.3em; border-radius: 0.25em; background: #ffe27a; color: #1c1b22 }
