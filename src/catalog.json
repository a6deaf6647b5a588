[
  {"name": "assignment", "about": "giving a name to a value", "patterns": ["Assign", "AnnAssign(value=_)"]},
  {"name": "update-assignment", "about": "total += x", "patterns": ["AugAssign"]},
  {"name": "assignment-expression", "about": "(n := f())", "patterns": ["NamedExpr"]},
  {"name": "unpacking", "about": "a, b = pair", "patterns": ["Tuple|List(ctx=Store)"]},
  {"name": "del", "about": "deleting a name or an item", "patterns": ["Delete"]},
  {"name": "number", "about": "a number written out", "patterns": ["Constant(value=int|float|complex)"]},
  {"name": "string", "about": "text in quotes", "patterns": ["Constant(value=str)"]},
  {"name": "f-string", "about": "f'{x}'", "patterns": ["JoinedStr"]},
  {"name": "format-spec", "about": "f'{x:.2f}'", "patterns": ["FormattedValue(format_spec=_)"]},
  {"name": "percent-format", "about": "'%.2f' % x", "patterns": ["BinOp(op=Mod, left=Constant(value=str|bytes))", "BinOp(op=Mod, left=JoinedStr)"]},
  {"name": "string-operator", "about": "'a' + name and '-' * 20", "patterns": ["BinOp|AugAssign(on_text=_)"]},
  {"name": "bytes", "about": "b'abc'", "patterns": ["Constant(value=bytes)"]},
  {"name": "boolean", "about": "True and False", "patterns": ["Constant|MatchSingleton(value=bool)"]},
  {"name": "none", "about": "None", "patterns": ["Constant|MatchSingleton(value=None)"]},
  {"name": "ellipsis", "about": "...", "patterns": ["Constant(value=ellipsis)"]},
  {"name": "arithmetic", "about": "+, -, *, / and **", "patterns": ["BinOp|AugAssign(op=Add|Sub|Mult|Div|Pow, not on_text=_)", "UnaryOp(op=UAdd|USub, not operand=Constant)"]},
  {"name": "integer-division", "about": "// and %", "patterns": ["FloorDiv", "AugAssign(op=Mod)", "BinOp(op=Mod, not left=Constant(value=str|bytes), not left=JoinedStr)"]},
  {"name": "matrix-product", "about": "a @ b", "patterns": ["MatMult"]},
  {"name": "bitwise-operator", "about": "&, |, ^, ~, << and >>", "patterns": ["BitAnd|BitOr|BitXor|Invert|LShift|RShift"]},
  {"name": "comparison", "about": "==, <, and the like", "patterns": ["Eq|NotEq|Lt|LtE|Gt|GtE"]},
  {"name": "chained-comparison", "about": "low < x < high", "patterns": ["Compare(ops[1]=_)"]},
  {"name": "membership-test", "about": "x in items", "patterns": ["In|NotIn"]},
  {"name": "identity-test", "about": "x is None", "patterns": ["Is|IsNot"]},
  {"name": "boolean-operator", "about": "and, or and not", "patterns": ["BoolOp|Not"]},
  {"name": "call", "about": "calling a function", "patterns": ["Call"]},
  {"name": "keyword-argument", "about": "f(axis=0)", "patterns": ["keyword(arg=_)"]},
  {"name": "star-unpacking", "about": "f(*items) and f(**options)", "patterns": ["Starred", "keyword(not arg=_)", "Dict(keys=None)"]},
  {"name": "attribute", "about": "a name after a dot", "patterns": ["Attribute"]},
  {"name": "method-call", "about": "calling a name after a dot", "patterns": ["Call(func=Attribute)"]},
  {"name": "import", "about": "import math", "patterns": ["Import"]},
  {"name": "from-import", "about": "from math import pi", "patterns": ["ImportFrom"]},
  {"name": "list", "about": "[1, 2]", "patterns": ["List(ctx=Load)"]},
  {"name": "tuple", "about": "(1, 2)", "patterns": ["Tuple(ctx=Load)"]},
  {"name": "dictionary", "about": "{'a': 1}", "patterns": ["Dict"]},
  {"name": "set", "about": "{1, 2}", "patterns": ["Set"]},
  {"name": "indexing", "about": "items[0]", "patterns": [
    "Subscript(not slice=Slice|Indexes)",
    "Indexes(elts=Constant|JoinedStr|Name|Attribute|Subscript|Call|Starred|NamedExpr|IfExp|Lambda)",
    "Indexes(elts=UnaryOp|BinOp|BoolOp|Compare|Await|Yield|YieldFrom)",
    "Indexes(elts=List|Tuple|Set|Dict|ListComp|SetComp|DictComp|GeneratorExp)"
  ]},
  {"name": "negative-index", "about": "items[-1]", "patterns": ["Subscript(slice=UnaryOp(op=USub))", "Indexes(elts=UnaryOp(op=USub))", "Slice(lower=UnaryOp(op=USub))", "Slice(upper=UnaryOp(op=USub))"]},
  {"name": "slicing", "about": "items[1:3]", "patterns": ["Slice"]},
  {"name": "slice-step", "about": "items[::2]", "patterns": ["Slice(step=_)"]},
  {"name": "multi-axis-indexing", "about": "grid[row, column]", "patterns": ["Indexes"]},
  {"name": "item-assignment", "about": "items[0] = x", "patterns": ["Subscript(ctx=Store)"]},
  {"name": "if", "about": "an if statement", "patterns": ["If"]},
  {"name": "else", "about": "the else of an if statement", "patterns": ["If(orelse=_)"]},
  {"name": "elif", "about": "the elif of an if statement", "patterns": ["If(elif=_)"]},
  {"name": "conditional-expression", "about": "a if test else b", "patterns": ["IfExp"]},
  {"name": "match", "about": "a match statement", "patterns": ["Match"]},
  {"name": "for-loop", "about": "a for loop", "patterns": ["For|AsyncFor"]},
  {"name": "while-loop", "about": "a while loop", "patterns": ["While"]},
  {"name": "loop-control", "about": "break and continue", "patterns": ["Break|Continue"]},
  {"name": "loop-else", "about": "the else of a loop", "patterns": ["For|AsyncFor|While(orelse=_)"]},
  {"name": "range", "about": "range(n)", "patterns": ["Call(func=Name(id='range'))"]},
  {"name": "enumerate", "about": "enumerate(items)", "patterns": ["Call(func=Name(id='enumerate'))"]},
  {"name": "zip", "about": "zip(a, b)", "patterns": ["Call(func=Name(id='zip'))"]},
  {"name": "comprehension", "about": "[f(x) for x in items], or a set or a dictionary made that way", "patterns": ["ListComp|SetComp|DictComp"]},
  {"name": "generator-expression", "about": "sum(x for x in items)", "patterns": ["GeneratorExp"]},
  {"name": "pass", "about": "a statement that does nothing", "patterns": ["Pass"]},
  {"name": "function-definition", "about": "def", "patterns": ["FunctionDef|AsyncFunctionDef"]},
  {"name": "return", "about": "a return statement", "patterns": ["Return"]},
  {"name": "default-parameter", "about": "def f(x=1)", "patterns": ["arguments(defaults=_)", "arguments(kw_defaults=_)"]},
  {"name": "variable-parameters", "about": "def f(*args, **options)", "patterns": ["arguments(vararg=_)", "arguments(kwarg=_)"]},
  {"name": "lambda", "about": "lambda x: x", "patterns": ["Lambda"]},
  {"name": "docstring", "about": "the docstring of a function or a class", "patterns": ["FunctionDef|AsyncFunctionDef|ClassDef(body=Docstring)"]},
  {"name": "type-hint", "about": "x: float", "patterns": ["Annotation"]},
  {"name": "decorator", "about": "@cache", "patterns": ["FunctionDef|AsyncFunctionDef|ClassDef(decorator_list=_)"]},
  {"name": "yield", "about": "a generator function", "patterns": ["Yield|YieldFrom"]},
  {"name": "global", "about": "global and nonlocal", "patterns": ["Global|Nonlocal"]},
  {"name": "class", "about": "a class definition", "patterns": ["ClassDef"]},
  {"name": "inheritance", "about": "class Child(Parent)", "patterns": ["ClassDef(bases=_)"]},
  {"name": "with", "about": "a with statement", "patterns": ["With|AsyncWith"]},
  {"name": "try", "about": "handling an exception", "patterns": ["Try|TryStar"]},
  {"name": "raise", "about": "raising an exception", "patterns": ["Raise"]},
  {"name": "assert", "about": "an assert statement", "patterns": ["Assert"]},
  {"name": "async", "about": "async and await", "patterns": ["AsyncFunctionDef|AsyncFor|AsyncWith|Await", "comprehension(is_async=_)"]},
  {"name": "nested-loop", "about": "a loop inside a loop", "patterns": ["For|AsyncFor|While(body contains For|AsyncFor|While)"]},
  {"name": "if-in-loop", "about": "an if statement inside a loop", "patterns": ["For|AsyncFor|While(body contains If)"]},
  {"name": "nested-if", "about": "an if statement inside another", "patterns": ["If(body contains If)", "If(orelse contains If)"]},
  {"name": "nested-list", "about": "a list of lists", "patterns": ["List(ctx=Load, elts=List)"]},
  {"name": "chained-indexing", "about": "rows[1][2]", "patterns": ["Subscript(value=Subscript)"]},
  {"name": "boolean-mask", "about": "data[data > 0]", "patterns": [
    "Subscript(slice=Compare)",
    "Subscript(slice=UnaryOp(op=Invert))",
    "Subscript(slice=BinOp(op=BitAnd|BitOr, left contains anywhere Compare|Invert))",
    "Subscript(slice=BinOp(op=BitAnd|BitOr, right contains anywhere Compare|Invert))",
    "Indexes(elts=Compare)",
    "Indexes(elts=UnaryOp(op=Invert))",
    "Indexes(elts=BinOp(op=BitAnd|BitOr, left contains anywhere Compare|Invert))",
    "Indexes(elts=BinOp(op=BitAnd|BitOr, right contains anywhere Compare|Invert))"
  ]},
  {"name": "filtered-comprehension", "about": "[x for x in items if x > 0]", "patterns": ["comprehension(ifs=_)"]},
  {"name": "nested-comprehension", "about": "a comprehension with two fors, or one that makes another", "patterns": ["_(generators[1]=_)", "_(elt contains comprehension)", "DictComp(key contains comprehension)", "DictComp(value contains comprehension)"]},
  {"name": "nested-function", "about": "a def inside a function", "patterns": ["FunctionDef|AsyncFunctionDef(body contains FunctionDef|AsyncFunctionDef)"]}
]
