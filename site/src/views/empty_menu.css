.other-box { max-width: calc(100vw - 5rem); white-space: normal; overflow-wrap: anywhere }
