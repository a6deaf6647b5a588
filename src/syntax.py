"""The Python side of syntax.stet. It parses source, and never runs it.

The tree is the ast module's, except where that would make one idea look like another. children()
makes each of these differences, and fields() and labels() have to agree with it:

- A docstring is a Docstring, and not a string.
- A type annotation is an Annotation with nothing inside, since list[int] isn't indexing. The type
  in a type statement is one too, and so is a type parameter's bound or default.
- A format spec has only its parts in braces, since the rest isn't a string. It and each part in
  braces are on their f-string's line, though Python 3.12 gives them their own.
- The indexes in table[1, 2] are Indexes, and not a Tuple.
- An elif is in the field elif of its If, and not in orelse.
- A comprehension has is_async only if it is async, since a pattern can't tell 0 from 1.
- A BinOp or an AugAssign that joins or repeats text also has the field on_text, which holds a Text.
"""
import ast
import json
import re
import tokenize
import warnings

from stet import Binding, Field, FileNames, InvalidPython, Kind, Mention, Node, Tree

# What the parser has to say about style, such as an unknown escape, isn't this tool's business.
warnings.simplefilter("ignore")


# Parsing


def is_notebook(source):
    # Jupyter uses this module too, which unlike a strict parser accepts NaN and a repeated key.
    text = source.decode(json.detect_encoding(source), errors="replace")
    try:
        value = json.loads(text.strip())
    except (ValueError, RecursionError):  # What's too deep for this is too deep for parse().
        return False
    return isinstance(value, dict) and "nbformat" in value


def parse(source):
    module, text = parse_module(source)
    return Tree(flatten(module, text.split("\n")))


def parse_module(source):
    """Returns Python's tree and the text that it came from, or says why there's none."""
    try:
        module = ast.parse(source)
        text = decode(source)
    except SyntaxError as error:
        raise InvalidPython(error.lineno or None, error.msg)
    except ValueError as error:
        raise InvalidPython(None, str(error))
    except (RecursionError, MemoryError):  # The parser raises either one when its stack is full.
        raise InvalidPython(None, "too deeply nested or too large for Python's parser")

    # The parser only refuses a null byte. One that comes of decoding ends the file there, quietly.
    if "\0" in text:
        raise InvalidPython(None, "source code string cannot contain null bytes")
    return module, text


def decode(source):
    """Returns the text that the parser saw, which may have bytes in its comments that aren't text."""
    lines = [line + b"\n" for line in source.splitlines()]
    readable = (line.decode(errors="replace").encode() for line in lines)
    encoding, _ = tokenize.detect_encoding(readable.__next__)
    return b"".join(lines).decode(encoding, errors="replace")


def flatten(module, lines):
    """Lists the nodes, each before those that it holds. One with no line of its own has its parent's."""
    # This keeps a stack of its own, since the parser allows more depth than a recursion would.
    nodes = []
    pending = [(module, 1, 0, "", 0)]
    while pending:
        value, parent_line, parent, field, position = pending.pop()
        line = getattr(value, "lineno", parent_line)
        if isinstance(value, ast.AST):
            below = [(child, line, len(nodes), name, at) for name, at, child in children(value, lines)]
            pending.extend(reversed(below))
        nodes.append(Node(label(value, field), line, parent, field, position))
    return nodes


def label(value, field):
    if value is None:
        return "None"
    if isinstance(value, str) and field != "value":
        return f"'{value}'"
    return type(value).__name__


# How the tree differs from Python's


# As in the ast module, the docstring of each of these is its rule of the grammar, which fields() reads.
class Docstring(ast.AST):
    """Docstring"""

    _fields = ()


class Annotation(ast.AST):
    """Annotation"""

    _fields = ()


class Indexes(ast.AST):
    """Indexes(expr* elts)"""

    _fields = ("elts",)


class Text(ast.AST):
    """Text"""

    _fields = ()


DOCUMENTED = (ast.Module, ast.ClassDef, ast.FunctionDef, ast.AsyncFunctionDef)
OPERATIONS = (ast.BinOp, ast.AugAssign)
ANNOTATION_FIELDS = ("annotation", "returns", "bound", "default_value")


def children(node, lines):
    """Yields the field, the position in it and the value of each thing that a node holds.

    If you change a field or a label here, change fields() or labels() to match. They say which
    patterns are possible, so otherwise a sound one is refused, or one is accepted and never matches.
    possible.tests compares them with real trees.
    """
    kind = type(node)
    for field, position, child in pythons_children(node):
        if field == "is_async" and not child:
            continue
        if is_annotation(kind, field):
            yield field, position, on_line_of(child, Annotation())
        elif field == "body" and position == 0 and has_docstring(node):
            yield field, position, on_line_of(child, Docstring())
        elif field == "slice" and isinstance(child, ast.Tuple):
            yield field, position, on_line_of(child, Indexes(child.elts))
        elif field == "orelse" and is_elif(child, lines):
            yield "elif", position, child
        elif field == "format_spec":
            yield field, position, parts_in_braces(child)
        elif kind is ast.JoinedStr and isinstance(child, ast.FormattedValue):
            yield field, position, without_line(child)
        else:
            yield field, position, child
    if kind in OPERATIONS and works_on_text(node):
        yield "on_text", 0, Text()


def pythons_children(node):
    """Yields the same for Python's own tree, without each None that only marks a missing part."""
    for field, held in ast.iter_fields(node):
        if isinstance(held, list):
            for position, child in enumerate(held):
                if child is not None or field != "kw_defaults":
                    yield field, position, child
        elif held is not None or (field == "value" and isinstance(node, (ast.Constant, ast.MatchSingleton))):
            yield field, 0, held


def is_annotation(kind, field):
    # Python 3.11 has no class for a type statement.
    return field in ANNOTATION_FIELDS or (field == "value" and kind.__name__ == "TypeAlias")


def has_docstring(node):
    return isinstance(node, DOCUMENTED) and ast.get_docstring(node, clean=False) is not None


def is_elif(node, lines):
    # The ast module gives an elif the same tree as an if inside an else. Either word begins its line.
    return isinstance(node, ast.If) and lines[node.lineno - 1].lstrip().startswith("elif")


def on_line_of(original, replacement):
    replacement.lineno = original.lineno
    return replacement


def parts_in_braces(format_spec):
    """What it returns has no line of its own, and so has its f-string's."""
    parts = getattr(format_spec, "values", [])  # Python 3.13 may give just a Constant.
    return ast.JoinedStr([part for part in parts if not isinstance(part, ast.Constant)])


def without_line(braces):
    return ast.FormattedValue(braces.value, braces.conversion, braces.format_spec)


# The grammar of that tree, which patterns are checked against

CONSTANT_TYPES = ["int", "float", "complex", "str", "bytes", "bool", "None", "ellipsis"]
PLAIN_SORTS = {"constant": CONSTANT_TYPES, "int": ["int"], "identifier": ["'name'"], "string": ["'name'"]}


def kinds():
    found = [Kind(name, []) for name in CONSTANT_TYPES]
    return found + [Kind(kind.__name__, list(fields(kind))) for kind in classes(ast.AST)]


def classes(sort):
    """Lists the classes of the nodes of one sort, such as ast.expr."""
    # Constant's subclasses are old names, such as Num, that no tree has.
    if sort is not ast.Constant and sort.__subclasses__():
        return [kind for subclass in sort.__subclasses__() for kind in classes(subclass)]
    return [] if sort.__doc__.startswith("Deprecated") else [sort]


def fields(kind):
    """Yields the fields that children() can give for a node."""
    # A rule of the grammar looks like Return(expr? value).
    for sort, marks, name in re.findall(r"(\w+)([?*]*) (\w+)", kind.__doc__):
        yield Field(name, "*" in marks, labels(kind, name, sort))
    if kind is ast.If:
        yield Field("elif", False, ["If"])
    if kind in OPERATIONS:
        yield Field("on_text", False, ["Text"])


def labels(kind, field, sort):
    """Lists the labels that children() can give for a field."""
    if field in ("type_comment", "type_ignores"):  # The parser isn't asked for these.
        return []
    if is_annotation(kind, field):
        return ["Annotation"]
    if kind is ast.MatchSingleton:
        return ["bool", "None"]
    if (kind, field) == (ast.alias, "name"):
        return ["'name'", "'dotted.name'", "'*'"]
    if (kind, field) == (ast.ImportFrom, "module"):
        return ["'name'", "'dotted.name'"]
    if sort in PLAIN_SORTS:
        return PLAIN_SORTS[sort]

    found = [held.__name__ for held in classes(getattr(ast, sort))]
    if field == "slice":
        return ["Indexes" if name == "Tuple" else name for name in found]
    if field == "body" and kind in DOCUMENTED:
        return found + ["Docstring"]
    if (kind, field) == (ast.Dict, "keys"):  # A ** has no key.
        return found + ["None"]
    return found


# Which operators work on text


def works_on_text(node):
    """Says whether it's a +, *, += or *= on text. Ask about each before its sides."""
    if not is_sum_or_product(node):
        return False
    if not hasattr(node, "is_on_text"):
        mark_text_operations(node)
    return node.is_on_text


def mark_text_operations(outermost):
    """Sets is_on_text for it, for each + or * among its sides, for each among theirs, and so on."""
    operations = [outermost]  # It grows as it's read, so each comes before its sides.
    for operation in operations:
        operations.extend(filter(is_sum_or_product, sides(operation)))

    for operation in reversed(operations):
        operation.is_on_text = any(map(is_text, sides(operation)))

    # If a run of + has text among its parts, its outermost + has been marked. The rest follow it.
    for operation in operations:
        if operation.is_on_text and is_binary(operation, ast.Add):
            for side in sides(operation):
                if is_binary(side, ast.Add):
                    side.is_on_text = True


def is_sum_or_product(node):
    return isinstance(node, OPERATIONS) and isinstance(node.op, (ast.Add, ast.Mult))


def is_text(side):
    """A + or a * has to have been marked."""
    return side.is_on_text if is_sum_or_product(side) else is_quoted(side) or is_percent_format(side)


def sides(operation):
    # The target of a += or a *= is never text.
    return [operation.left, operation.right] if isinstance(operation, ast.BinOp) else [operation.value]


def is_binary(node, operator):
    return isinstance(node, ast.BinOp) and isinstance(node.op, operator)


def is_quoted(node):
    if isinstance(node, ast.Constant):
        return isinstance(node.value, (str, bytes))
    return isinstance(node, ast.JoinedStr)


def is_percent_format(node):
    return is_binary(node, ast.Mod) and is_quoted(node.left)


# The names that a file binds and uses


def file_names(source):
    module = ast.parse(source)
    bound = [binding for node in ast.walk(module) for binding in bindings(node)]
    runs = sorted(dotted_runs(module), key=lambda run: (run[0].lineno, run[0].col_offset))
    return FileNames(
        sorted(bound, key=lambda binding: binding.line),
        [Mention(first.id, rest, first.lineno) for first, rest in runs],
    )


def bindings(node):
    if isinstance(node, ast.Import):
        for alias in node.names:
            top = alias.name.partition(".")[0]  # Without an as, import a.b binds only a.
            yield Binding(alias.asname or top, alias.name if alias.asname else top, alias.lineno)
    elif isinstance(node, ast.ImportFrom):
        for alias in node.names:
            origin = node.module if alias.name == "*" else f"{node.module}.{alias.name}"
            yield Binding(alias.asname or alias.name, None if node.level else origin, alias.lineno)
    elif name := defined_name(node):
        yield Binding(name, None, node.lineno)


def defined_name(node):
    if isinstance(node, ast.Name):
        return node.id if isinstance(node.ctx, ast.Store) else None
    if isinstance(node, ast.arg):
        return node.arg
    if isinstance(node, ast.MatchMapping):
        return node.rest

    # This covers a def, a class, an except, a capture in a case and a type parameter.
    name = getattr(node, "name", None)
    return name if isinstance(name, str) and not isinstance(node, ast.alias) else None


def dotted_runs(module):
    """Yields the Name that each run begins with, and the text of the rest."""
    pending = [module]
    while pending:
        node = pending.pop()
        after = []
        while isinstance(node, ast.Attribute):
            after.append(f".{node.attr}")
            node = node.value
        if isinstance(node, ast.Name) and isinstance(node.ctx, ast.Load):
            yield node, "".join(reversed(after))

        annotations = [getattr(node, field) for field in node._fields if is_annotation(type(node), field)]
        below = [child for child in ast.iter_child_nodes(node) if child not in annotations]
        pending.extend(reversed(below))
