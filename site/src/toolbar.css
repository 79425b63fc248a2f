.toolbar { display: flex; justify-content: space-between; margin-block: -0.5rem }
