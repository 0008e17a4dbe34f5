# charola

Prices a tray of bread by a bakery's deals.
