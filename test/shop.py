"""A made-up supermarket, and its report, worked out with none of the program's code."""
import collections
import functools
import itertools
import math
import operator
import random
from fractions import Fraction


def make_receipts(count, product_count=40_000, seed=1):
    """Returns lines of text. There are a few staples, a long tail, some recipes and some bundles."""
    rng = random.Random(seed)
    names = [f"{n}" if n % 16 else f"crème fraîche no. {n}" for n in range(1, product_count + 1)]
    weights = list(itertools.accumulate(1 / (rank + 3) for rank in range(product_count)))
    recipes = [
        (rng.sample(names[50:], rng.randint(2, 6)), rng.choice([0.8, 0.8, 1])) for _ in range(100)
    ]
    lines = []
    for _ in range(count):
        bought = rng.choices(names, cum_weights=weights, k=1 + int(rng.gammavariate(2, 4.4)))
        if rng.random() < 0.3:
            ingredients, chance = rng.choice(recipes)
            bought += [name for name in ingredients if rng.random() < chance]
        if names[20] in bought:
            bought.append("deposit")
        lines.append(",".join(name if rng.random() < 0.9 else f"{name}*2" for name in bought))
    return lines


def hamper_shop():
    """Returns some lines, and their closed combinations.

    The hamper has far too many subsets to try, and makes no difference to whether chips sell salsa.
    """
    hamper, chips, both = [str(n) for n in range(2000)], ["chips"], ["chips", "salsa"]
    counts = [(hamper + both, 1), (hamper + chips, 2), (both, 2), (chips, 4), (hamper, 3), (["milk"], 1)]
    return [",".join(names) for names, _ in counts], {frozenset(names): n for names, n in counts}


def closed_combinations(lines, min_count):
    """Lists every frequent combination, and drops those that one more product doesn't make rarer."""
    holders = {}
    for number, line in enumerate(lines):
        for name in {field.split("*")[0] for field in line.split(",")}:
            holders.setdefault(name, []).append(number)

    def as_bits(numbers):
        bits = bytearray(len(lines) // 8 + 1)
        for number in numbers:
            bits[number // 8] |= 1 << number % 8
        return int.from_bytes(bits, "little")

    frequent = {}

    def grow(names, candidates):
        for at, (name, bits) in enumerate(candidates):
            frequent[names | {name}] = bits.bit_count()
            shared = ((other, bits & other_bits) for other, other_bits in candidates[at + 1 :])
            grow(names | {name}, [each for each in shared if each[1].bit_count() >= min_count])

    grow(frozenset(), [(name, as_bits(on)) for name, on in holders.items() if len(on) >= min_count])
    closed = dict(frequent)
    for names, count in frequent.items():
        for name in names:
            if frequent.get(names - {name}) == count:
                closed.pop(names - {name}, None)
    return closed


def hiding(closed, hidden):
    """Takes the hidden products out of each combination, and keeps the commonest of those alike."""
    shown = {}
    for names, count in closed.items():
        if rest := names.difference(hidden):
            shown[rest] = max(shown.get(rest, 0), count)
    return shown


def suggestions(total, closed, rank, min_percent):
    """Returns (lift, confidence, count, combination, product) for each, in the order of `closed`."""
    counts = list(closed.values())
    containing = {}
    for at, names in enumerate(closed):
        for name in names:
            containing[name] = containing.get(name, 0) | 1 << (len(closed) - 1 - at)

    # The commonest of the combinations that contain some products is on all of their receipts.
    def count(containers):
        return counts[-containers.bit_length()]

    @functools.cache
    def counts_without_each(names):
        bits = [containing[name] for name in names]
        before = list(itertools.accumulate(bits, operator.and_, initial=-1))
        after = list(itertools.accumulate(reversed(bits), operator.and_, initial=-1))[::-1]
        return {name: count(before[at] & after[at + 1]) for at, name in enumerate(names)}

    def confidence(names, name):
        return Fraction(closed[names], counts_without_each(names)[name])

    @functools.lru_cache(1)
    def inside(names):
        if 2 ** len(names) > len(closed):
            return [each for each in closed if len(each) > 1 and each < names]
        subsets = (itertools.combinations(names, size) for size in range(2, len(names)))
        return [each for each in map(frozenset, itertools.chain(*subsets)) if each in closed]

    found = []
    for names, both in closed.items():
        for name in sorted(names, key=rank.get) if len(names) > 1 else []:
            given, alone = counts_without_each(names)[name], count(containing[name])
            if both * total <= given * alone or 100 * both < min_percent * given:
                continue
            own = confidence(names, name)
            others = (confidence(each, name) for each in inside(names) if name in each)
            if all(10 * own >= 11 * other for other in others):
                found.append((own * total / alone, own, both, names, name))
    return found


def figures(lift, confidence, count):
    def two_places(fraction):
        return "%d.%02d" % divmod(math.floor(100 * fraction), 100)

    return f"{two_places(lift):>10}  {two_places(100 * confidence):>9}%  {count:10}  "


def whole(total, closed, min_percent):
    """Returns the products' ranks, and all of the combinations and suggestions, in order."""
    sales = {}
    for names, count in closed.items():
        for name in names:
            sales[name] = max(sales.get(name, 0), count)
    ranked = sorted(sales, key=lambda name: (-sales[name], name.encode()))
    rank = {name: at for at, name in enumerate(ranked)}
    closed = dict(sorted(closed.items(), key=lambda row: (-row[1], sorted(map(rank.get, row[0])))))
    return rank, closed, sorted(suggestions(total, closed, rank, min_percent), key=lambda s: -s[0])


def tables(rank, closed, strongest):
    spelled = {names: ", ".join(sorted(names, key=rank.get)) for names in closed}

    def spelled_without(names, name):
        return f", {spelled[names]}, ".replace(f", {name}, ", ", ", 1)[2:-2]

    rows = ["", f"Frequent combinations: {len(closed)}"] + ["  receipts  products"] * bool(closed)
    rows += [f"{count:10}  {spelled[names]}" for names, count in closed.items()]
    rows += ["", f"Strongest suggestions: {len(strongest)}"]
    rows += ["      lift  confidence    receipts  bought -> also bought"] * bool(strongest)
    return rows + [
        figures(lift, confidence, count) + f"{spelled_without(names, name)} -> {name}"
        for lift, confidence, count, names, name in strongest
    ]


def report(total, min_count, closed, top=20, min_percent=20):
    """Returns the text that the program should print, given the closed combinations' counts."""
    rank, closed, ranked = whole(total, closed, min_percent)
    rows = [f"Receipts: {total}", f"Frequent: on at least {min_count}"]
    return "\n".join(rows + tables(rank, closed, ranked[:top]) + [""])


def heading(name, sold, least):
    return ["", f"About: {name}", f"Sold: on {sold}", f"Frequent: on at least {least}"]


def partners_table(baskets, sales, name, least, copies=1, top=20, hidden=()):
    """The baskets are sets of names, and `sales` is for one copy of them."""
    shared = collections.Counter(itertools.chain(*(each for each in baskets if name in each)))
    partners = sorted(
        (-Fraction(both * len(baskets), sales[name] * sales[other]), -both, other.encode())
        for other, both in shared.items()
        if other != name and other not in hidden and both * copies >= least
    )
    partners = [(-lift, -both, other) for lift, both, other in partners if -lift > 1][:top]
    rows = ["", f"Partners: {len(partners)}"]
    rows += ["      lift  confidence    receipts  also bought"] * bool(partners)
    return rows + [
        figures(lift, Fraction(both, sales[name]), both * copies) + other.decode()
        for lift, both, other in partners
    ]


def sections(lines, copies, closed, named, least_count, top=20, min_percent=20, hidden=()):
    """Returns the text for some named products, when the receipts are copies of the lines.

    `least_count` gives a section's from its sales. `closed` has the lines' closed combinations, down
    to the lowest of those. Rarer ones can't matter, since they're inside no frequent one.
    """
    total = len(lines) * copies
    closed = {names: count * copies for names, count in hiding(closed, hidden).items()}
    rank, closed, ranked = whole(total, closed, min_percent)
    baskets = [{field.split("*")[0] for field in line.split(",")} for line in lines]
    sales = collections.Counter(itertools.chain(*baskets))
    rows = [f"Receipts: {total}"]
    for name in named:
        least = least_count(sales[name] * copies)
        rows += heading(name, sales[name] * copies, least)
        rows += partners_table(baskets, sales, name, least, copies, top, hidden)
        own = {names: count for names, count in closed.items() if name in names and count >= least}
        rows += tables(rank, own, [each for each in ranked if each[3] in own][:top])
    return "\n".join(rows + [""])
