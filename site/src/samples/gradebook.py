"""Works out final grades from a file of quiz scores."""
import csv

CUTOFFS = [(90, "A"), (80, "B"), (70, "C"), (60, "D")]

def load_scores(path, scores={}):
    file = open(path, newline="")
    for name, score in csv.reader(file):
        scores.setdefault(name, []).append(float(score))
    return scores

def average(scores):
    """The mean, once the lowest score is dropped."""
    kept = sorted(scores)[:-1]
    return sum(kept) / len(kept)

def letter(mean):
    for cutoff, grade in CUTOFFS:
        if mean > cutoff:
            return grade
    return "F"

def report(path):
    try:
        scores = load_scores(path)
    except Exception:
        scores = {}
    means = {name: average(s) for name, s in scores.items()}
    best_first = sorted(means, key=means.get, reverse=True)
    for place, name in enumerate(best_first, 1):
        print(place, name, letter(means[name]))

report("monday.csv")
report("thursday.csv")
