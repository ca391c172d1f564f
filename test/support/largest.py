"""The quotas, and the largest and hardest score, kit and list."""
MOST_STUDENTS = 200
MOST_COPIES = 200
MOST_ROUTINES = 1_000
MOST_RECORDS = 10_000

LIMBS = ["right_hand", "left_hand", "right_foot", "left_foot"]


def long_name(name):
    return name.rjust(32, "x")


def one_limb_each(note, _choice):
    """The last two notes always need the same limb."""
    return LIMBS[min(note, 2)]


def three_limbs_each(_note, choice):
    """The four notes have to share three limbs, which lets the search skip the least."""
    return LIMBS[choice % 3]


def hardest_exercise(title, limb_of=one_limb_each):
    """Each note has eight substitutes in the kit, but there are never enough limbs for all four. So
    the search has to rule out every combination on every beat before it drops a note."""
    beat = [
        {"limb": limb, "instrument": long_name(f"drum_{n}"), "priority": 100 - n, "essential": n == 0}
        for n, limb in enumerate(LIMBS)
    ]
    substitutes = [
        {"from": long_name(f"drum_{n // 8}"), "to": long_name(f"pad_{n:02}"), "limb": limb_of(n // 8, n % 8)}
        for n in range(64)
    ]
    return {"title": title, "score": {"beats": [beat] * 512, "substitutes": substitutes}}


def full_list(limb_of=one_limb_each):
    """Gives each note of the hardest exercise four more substitutes in the kit. The first three
    notes get the last one's pads, so they seldom rule each other out."""
    first_pads = [24, 28, 26] + [20] * 13
    entries = [
        {"from": long_name(f"drum_{n}"), "to": long_name(f"pad_{first + i}"), "limb": limb_of(n, 8 + i)}
        for n, first in enumerate(first_pads)
        for i in range(4)
    ]
    return {"substitutes": entries}


def largest_kit():
    replaces = [long_name(f"gone_{n}") for n in range(32)]
    return {"pieces": [{"instrument": long_name(f"pad_{n:02}"), "replaces": replaces} for n in range(32)]}
