# Questions for bypass.dig.

let coins = finds | where kind = coin

ask "The newest coin beneath each wall"
  all layers | where kind = wall | remember @wall
  | each(below | coins | newest)

ask "The first floor or natural under the pit"
  at 103 | repeat(either(covers, cuts)) until kind = floor or kind = natural

ask "Residual coins, which lie above a newer one"
  all layers | coins | remember @coin
  | where has(found_in | below | coins | where year > @coin.year)
  | forget @coin
