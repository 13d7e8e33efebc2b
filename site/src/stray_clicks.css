.shield { position: fixed; z-index: 100 }
