.welcome { max-width: 64rem; padding-top: 3rem }
h1 { font-size: clamp(1.7rem, 5vw, 2.6rem) }
hgroup p { font-size: 1.05rem }
