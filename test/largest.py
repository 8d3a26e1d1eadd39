"""The largest exercise that the limits allow, which the large_ scripts build in their own ways."""

STUDENTS = 60  # This one isn't a limit.
CLAIMS, INVENTIONS, RIVALS, FEATURES, TERMS, LEVELS = 40, 40, 20, 30, 500, 12

# The tree is all chains of the greatest depth. These are the most specific terms of the first 30.
ENDS = [LEVELS * (chain + 1) for chain in range(FEATURES)]

# A product with these lacks only the last of them, so no comparison ends early.
NEARLY = ENDS[:-1] + [ENDS[-1] - 1]


def create_exercise(instructor):
    return instructor.call("exercises/create", details={"title": "Large", "brief": ""})


def outline(name=lambda n: f"term {n + 1}"):
    """The tree's lines. The term on line n, counting from 0, gets the id n + 1."""
    return [" " * (n % LEVELS) + name(n) for n in range(TERMS)]


def product(name, features):
    return {"name": name, "description": "x" * 1000, "features": features}


def chain_of_claims(title=lambda n: f"Claim {n + 1}", from_the_ends=False):
    """A student's wordings. Each builds on the last, and lists one level of the first 30 chains.

    They start with the most general level, so from the 12th on a claim includes every term of those
    chains. With `from_the_ends` they start with ENDS.
    """
    for n in range(CLAIMS):
        above_the_end = n % LEVELS if from_the_ends else LEVELS - 1 - n % LEVELS
        yield {"title": title(n), "builds_on": n or None, "features": [end - above_the_end for end in ENDS]}
