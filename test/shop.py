"""A made-up supermarket, and its closed combinations, worked out with none of the program's code."""
import itertools
import random


def make_receipts(count, product_count=40_000, seed=1):
    """Returns lines of text. There are a few staples, a long tail, some recipes and some bundles."""
    rng = random.Random(seed)
    names = [f"{n}" if n % 16 else f"crème fraîche no. {n}" for n in range(1, product_count + 1)]
    weights = list(itertools.accumulate(1 / (rank + 3) for rank in range(product_count)))
    recipes = [
        (rng.sample(names[50:], rng.randint(2, 6)), rng.choice([0.8, 0.8, 1])) for _ in range(100)
    ]
    lines = []
    for _ in range(count):
        bought = rng.choices(names, cum_weights=weights, k=1 + int(rng.gammavariate(2, 4.4)))
        if rng.random() < 0.3:
            ingredients, chance = rng.choice(recipes)
            bought += [name for name in ingredients if rng.random() < chance]
        if names[20] in bought:
            bought.append("deposit")
        lines.append(",".join(name if rng.random() < 0.9 else f"{name}*2" for name in bought))
    return lines


def closed_combinations(lines, min_count):
    """Lists every frequent combination, and drops those that one more product doesn't make rarer."""
    holders = {}
    for number, line in enumerate(lines):
        for name in {field.split("*")[0] for field in line.split(",")}:
            holders.setdefault(name, []).append(number)

    def as_bits(numbers):
        bits = bytearray(len(lines) // 8 + 1)
        for number in numbers:
            bits[number // 8] |= 1 << number % 8
        return int.from_bytes(bits, "little")

    frequent = {}

    def grow(names, candidates):
        for at, (name, bits) in enumerate(candidates):
            frequent[names | {name}] = bits.bit_count()
            shared = ((other, bits & other_bits) for other, other_bits in candidates[at + 1 :])
            grow(names | {name}, [each for each in shared if each[1].bit_count() >= min_count])

    grow(frozenset(), [(name, as_bits(on)) for name, on in holders.items() if len(on) >= min_count])
    closed = dict(frequent)
    for names, count in frequent.items():
        for name in names:
            if frequent.get(names - {name}) == count:
                closed.pop(names - {name}, None)
    return closed


def combinations_in(report):
    """Returns the combinations that a report lists, with their counts."""
    rows = [row.split(maxsplit=1) for row in report.decode().split("\n\n")[1].splitlines()[2:]]
    listed = {frozenset(names.split(", ")): int(count) for count, names in rows}
    assert len(listed) == len(rows), "a combination is listed twice"
    return listed
