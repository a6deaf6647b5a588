{
  "prior_knowledge": ["number", "assignment", "call"],
  "lessons": [
    {
      "name": "lists",
      "examples": ["lists.py"],
      "exercises": [{"name": "tail", "solution": "tail.py"}]
    }
  ]
}
