{
  "libraries": ["numpy as np", "matplotlib.pyplot as plt"],
  "prior_knowledge": ["number", "string", "assignment", "call", "attribute", "method-call"],
  "lessons": [
    {
      "name": "arrays",
      "examples": ["arrays.py"],
      "exercises": [{"name": "change", "solution": "change.py"}]
    },
    {
      "name": "plots",
      "examples": ["plots.py"],
      "exercises": [{"name": "own-plot", "solution": "own_plot.py"}]
    }
  ]
}
