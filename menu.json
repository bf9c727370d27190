{
  "labels": ["vegan", "vegetarian", "gluten-free", "nut-free"],
  "ingredients": {
    "basil":           ["vegan", "vegetarian", "gluten-free", "nut-free"],
    "rocket":          ["vegan", "vegetarian", "gluten-free", "nut-free"],
    "tomato":          ["vegan", "vegetarian", "gluten-free", "nut-free"],
    "lemon":           ["vegan", "vegetarian", "gluten-free", "nut-free"],
    "olive-oil":       ["vegan", "vegetarian", "gluten-free", "nut-free"],
    "rice":            ["vegan", "vegetarian", "gluten-free", "nut-free"],
    "vegetable-stock": ["vegan", "vegetarian", "gluten-free", "nut-free"],
    "oat-cream":       ["vegan", "vegetarian", "gluten-free", "nut-free"],
    "sunflower-seeds": ["vegan", "vegetarian", "gluten-free", "nut-free"],
    "pine-nuts":       ["vegan", "vegetarian", "gluten-free"],
    "pasta":           ["vegan", "vegetarian", "nut-free"],
    "cream":           ["vegetarian", "gluten-free", "nut-free"],
    "chicken-stock":   ["gluten-free", "nut-free"]
  },
  "sauces": [
    {
      "name": "pesto",
      "needs": [["basil", "rocket"], ["pine-nuts", "sunflower-seeds"], ["olive-oil"]]
    },
    {
      "name": "green-cream",
      "needs": [["pesto"], ["oat-cream", "cream"]]
    }
  ],
  "dishes": [
    {
      "name": "tomato-soup",
      "section": "starters",
      "labels": ["vegan", "vegetarian", "gluten-free", "nut-free"],
      "needs": [["tomato"], ["vegetable-stock", "chicken-stock"]],
      "garnishes": [["basil"]]
    },
    {
      "name": "green-pasta",
      "section": "mains",
      "labels": ["vegan", "vegetarian"],
      "needs": [["pasta"], ["green-cream"]]
    },
    {
      "name": "risotto",
      "section": "mains",
      "labels": ["vegan", "vegetarian", "gluten-free"],
      "needs": [["rice"], ["vegetable-stock", "chicken-stock"]],
      "garnishes": [["pesto"]]
    },
    {
      "name": "sorbet",
      "section": "desserts",
      "labels": ["vegan", "vegetarian", "gluten-free", "nut-free"],
      "needs": [["lemon"]]
    }
  ]
}
