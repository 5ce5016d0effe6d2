.tryout { border-color: #8cc8f2 }
