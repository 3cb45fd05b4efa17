"""Makes a district's household census, which is the load that the program is tuned on.

    python3 test/census.py FOLDER [FORMS [SEED]]

writes FOLDER/rules.txt and FOLDER/forms.csv. The same arguments always give the same files.
"""
import random
import sys
from pathlib import Path

PLACES = 12
YES_NO = ["sim", "não"]


def numbers(low, high):
    return [str(number) for number in range(low, high + 1)]


DWELLING = {
    "município": numbers(1_100_001, 1_105_570),
    "situação": ["urbana", "rural"],
    "tipo": ["casa", "palafita", "flutuante", "oca", "cômodo"],
    "água": ["rede", "poço", "rio", "chuva"],
    "energia": YES_NO,
    "cômodos": numbers(1, 21),
}
PERSON = {
    "relação": ["chefe", "cônjuge", "filho", "pai", "neto", "outro"],
    "sexo": ["F", "M"],
    "idade": numbers(0, 120),
    "cor": ["branca", "preta", "parda", "amarela", "indígena"],
    "estado civil": ["solteiro", "casado", "separado", "viúvo"],
    "registro": YES_NO,
    "sabe ler": YES_NO,
    "estuda": YES_NO,
    "curso": ["nenhum", "creche", "fundamental", "médio", "superior"],
    "anos de estudo": numbers(0, 20),
    "trabalha": YES_NO,
    "ocupação": ["nenhuma", "pesca", "roça", "comércio", "ensino", "outra"],
    "horas": numbers(0, 98),
    "renda": ["A", "B", "C", "D", "E"],
    "aposentado": YES_NO,
    "filhos": numbers(0, 20),
    "nasceu aqui": YES_NO,
    "anos aqui": numbers(0, 120),
    "língua": ["pt", "tukano", "tikuna", "outra"],
    "deficiência": ["não", "leve", "grave"],
}


def ages(low, high):
    return numbers(max(low, 0), min(high, 120))


def person_rules(rng):
    """Returns rules within one person. Each maps its questions to the answers that it forbids."""
    rules = [
        {"idade": ages(0, 13), "estado civil": ["casado", "separado", "viúvo"]},
        {"idade": ages(0, 13), "relação": ["chefe", "cônjuge"]},
        {"idade": ages(0, 9), "trabalha": ["sim"]},
        {"idade": ages(0, 11), "filhos": numbers(1, 20)},
        {"idade": ages(0, 3), "sabe ler": ["sim"]},
        {"idade": ages(0, 15), "curso": ["superior"]},
        {"idade": ages(0, 39), "aposentado": ["sim"], "deficiência": ["não"]},
        {"sexo": ["M"], "filhos": numbers(1, 20)},
        {"relação": ["cônjuge"], "estado civil": ["separado", "viúvo"]},
        {"sabe ler": ["não"], "curso": ["médio", "superior"]},
        {"trabalha": ["não"], "horas": numbers(1, 98)},
        {"trabalha": ["sim"], "ocupação": ["nenhuma"]},
        {"ocupação": ["ensino"], "curso": ["nenhum", "creche", "fundamental"]},
    ]
    for top in range(4, 99, 5):
        rules.append({"idade": ages(0, top), "anos aqui": ages(top + 1, 120)})
    for top in range(4, 22, 3):
        rules.append({"idade": ages(0, top), "anos de estudo": numbers(top - 2, 20)})

    def some_answers(answers):
        if len(answers) <= 6:
            return rng.sample(answers, 1 if len(answers) < 5 else rng.choice([1, 1, 2]))
        start = rng.randrange(len(answers))
        return answers[start : start + rng.randint(2, len(answers) // 4)]

    while len(rules) < 86:
        questions = rng.sample(list(PERSON), rng.choices([2, 3, 4], [35, 62, 3])[0])
        if sum(len(PERSON[question]) == 2 for question in questions) <= len(questions) - 2:
            rules.append({question: some_answers(PERSON[question]) for question in questions})
    return rules


def ties():
    """Returns (the head's ages, a relation, the ages that someone so related can't have)."""
    found = []
    for low in range(14, 94, 8):
        band = ages(low, low + 7)
        found.append((band, "filho", ages(low - 4, 120)))
        found.append((band, "pai", ages(0, low + 11)))
        if low > 30:
            found.append((band, "neto", ages(low - 16, 120)))
    return found + [(ages(14, 30), "neto", ages(3, 120))]


def rules_text(within):
    def listed(answers):
        is_range = answers[0].isdigit() and len(answers) > 1
        return f"{answers[0]}..{answers[-1]}" if is_range else ", ".join(answers)

    def forbid(name, rule):
        conditions = (f"{question} = {listed(answers)}" for question, answers in rule.items())
        lines.append(f"forbid {name}: {'; '.join(conditions)}")

    lines = [f"question {name}: {listed(answers)}" for name, answers in questions().items()]
    forbid("um flutuante não tem poço", {"tipo": ["flutuante"], "água": ["poço"]})
    forbid("uma oca é rural", {"tipo": ["oca"], "situação": ["urbana"]})
    forbid("a capital tem luz", {"município": numbers(1_100_001, 1_100_027), "energia": ["não"]})
    forbid("o chefe vem primeiro", {"relação 1": PERSON["relação"][1:]})
    for place in range(1, PLACES + 1):
        for at, rule in enumerate(within):
            forbid(f"crítica {at} da pessoa {place}", {f"{q} {place}": rule[q] for q in rule})
        if place == 1:
            continue
        relation, age = f"relação {place}", f"idade {place}"
        forbid("só há um chefe", {relation: ["chefe"]})
        for band, kin, years in ties():
            forbid(f"idade de {kin} e do chefe", {"idade 1": band, relation: [kin], age: years})
        for other in range(2, place):
            forbid("só há um cônjuge", {f"relação {other}": ["cônjuge"], relation: ["cônjuge"]})
    return "\n".join(lines) + "\n"


def questions():
    places = range(1, PLACES + 1)
    return DWELLING | {f"{name} {place}": PERSON[name] for place in places for name in PERSON}


def people(rng, within, count):
    """Returns consistent people by their relation, each as a list of answers."""
    order = list(PERSON)
    ending_at = {name: [] for name in order}
    for rule in within:
        last = max(rule, key=order.index)
        others = [(question, set(rule[question])) for question in rule if question != last]
        ending_at[last].append((others, set(rule[last])))

    found = {relation: [] for relation in PERSON["relação"]}
    for _ in range(count):
        person = {}
        for name, answers in PERSON.items():
            allowed = set(answers[:90])
            for others, forbidden in ending_at[name]:
                if all(person[question] in met for question, met in others):
                    allowed -= forbidden
            if not allowed:
                break
            person[name] = rng.choice(sorted(allowed))
        else:
            found[person["relação"]].append(list(person.values()))
    return found


def households(rng, within, count):
    """Yields each household's cells, before any are left blank or miskeyed."""
    pool = people(rng, within, min(60_000, 2_000 + count))
    forbidden = {(head, kin): set(years) for band, kin, years in ties() for head in band}
    for _ in range(count):
        while True:
            cells = [rng.choice(answers) for answers in DWELLING.values()]
            town, setting, kind, water, power, _ = cells
            if (kind, water) != ("flutuante", "poço") and (kind, setting) != ("oca", "urbana"):
                if int(town) > 1_100_027 or power == "sim":
                    break

        members = [rng.choice(pool["chefe"])]
        size = 1 + sum(rng.random() < 4 / 11 for _ in range(PLACES - 1))
        while len(members) < size:
            kin = rng.choices(["filho", "pai", "neto", "outro"], [12, 1, 3, 1])[0]
            if len(members) == 1 and rng.random() < 0.7:
                kin = "cônjuge"
            person = rng.choice(pool[kin])
            if person[2] not in forbidden.get((members[0][2], kin), ()):
                members.append(person)
        yield cells + [answer for person in members for answer in person]


def make(count=100_000, seed=1):
    """Returns the rules, the forms, and how many answers were miskeyed in each form."""
    rng = random.Random(seed)
    within = person_rules(rng)
    offered = list(questions().values())
    lines, miskeyed = [",".join(["ficha", *questions()])], []
    for at, cells in enumerate(households(rng, within, count)):
        slips = rng.choices([1, 2, 3, 4, 5], [70, 16, 8, 4, 2])[0] if rng.random() < 0.2 else 0
        for column in rng.sample(range(len(cells)), slips):
            is_listed = rng.random() < 0.85
            cells[column] = rng.choice(offered[column]) if is_listed else cells[column] + "x"
        cells = ["" if rng.random() < 0.03 else cell for cell in cells]
        lines.append(f"F{at:06}," + ",".join(cells) + "," * (len(offered) - len(cells)))
        miskeyed.append(slips)
    return rules_text(within), "\n".join(lines) + "\n", miskeyed


if __name__ == "__main__":
    folder = Path(sys.argv[1])
    folder.mkdir(parents=True, exist_ok=True)
    rules, forms, _ = make(*map(int, sys.argv[2:]))
    (folder / "rules.txt").write_text(rules, encoding="utf-8")
    (folder / "forms.csv").write_text(forms, encoding="utf-8")
