{
  "prior_knowledge": ["number", "assignment", "call"],
  "lessons": [
    {
      "name": "loops",
      "examples": ["loops"],
      "exercises": [{"name": "total", "solution": "loops/total.py"}]
    }
  ]
}
