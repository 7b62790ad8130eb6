.quantity { white-space: nowrap; }
