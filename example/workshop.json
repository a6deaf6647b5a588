{
  "prior_knowledge": ["number", "arithmetic"],
  "max_new_concepts": 5,
  "concepts": [
    {
      "name": "numpy-array",
      "about": "making a NumPy array",
      "patterns": ["Call(func=Attribute(value=Name(id='np'), attr='array'|'zeros'))"]
    }
  ],
  "lessons": [
    {
      "name": "numbers",
      "examples": ["lessons/numbers.py"],
      "exercises": [{"name": "kelvin", "solution": "solutions/kelvin.py"}]
    },
    {
      "name": "lists",
      "examples": ["lessons/lists.py"],
      "exercises": [{"name": "warm-up", "solution": "solutions/warm_up.py"}]
    },
    {
      "name": "loops",
      "examples": ["lessons/loops.py"],
      "exercises": [{"name": "mean", "solution": "solutions/mean.py"}]
    },
    {
      "name": "slices",
      "examples": ["lessons/slices.py"],
      "exercises": [{"name": "differences", "solution": "solutions/differences.py"}]
    },
    {
      "name": "decisions",
      "examples": ["lessons/decisions.py"],
      "exercises": [{"name": "trend", "solution": "solutions/trend.py"}]
    },
    {
      "name": "arrays",
      "examples": ["lessons/arrays.py"],
      "exercises": [{"name": "outliers", "solution": "solutions/outliers.py"}]
    }
  ]
}
