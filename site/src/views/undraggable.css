.undraggable { display: contents }
