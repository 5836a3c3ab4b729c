#!/usr/bin/env python3
# Usage: slow/strain.py PROGRAM
#
# Runs a built racecheck on random programs that strain its limits, and names those that take too
# much time or memory. Each may be answered or refused. It takes about six minutes, and needs a
# quiet machine.
import os
import random
import subprocess
import sys
import tempfile
import time

MAX_SECONDS = 15  # One program may use up several of the limits in turn.
MAX_BYTES = 2 * 10**9


def layers(seed):
    """Layers of functions that call and start later ones, inside locks that are mostly in order."""
    rng = random.Random(seed)
    last, locks = rng.choice([10, 16, 25, 40, 60]), rng.choice([6, 12, 20, 40])
    locking, sharing = rng.choice([0.2, 0.35, 0.5]), rng.choice([0, 0, 0.2, 0.5])
    downgrading, forking = rng.choice([0, 0, 0.2]), rng.choice([0.05, 0.15, 0.3])
    accessing, disorder = rng.choice([0, 0, 0.15]), rng.choice([0.01, 0.05, 0.3])
    is_gated = rng.random() < 0.3

    def holding(function, depth, held):
        lowest = max([function * locks // (last + 1)] + [lock + 1 for lock in held])
        is_stray = rng.random() < disorder
        lock = rng.randrange(locks) if is_stray else min(locks - 1, lowest + rng.randrange(2))
        if lock in held:
            return ""
        mode = "shared " if rng.random() < sharing else ""
        change = f"downgrade m{lock} " if not mode and rng.random() < downgrading else ""
        return f"with {mode}m{lock} {{ {change}{block(function, depth + 1, held + [lock])} }}"

    def statement(function, depth, held):
        roll = rng.random()
        call = f"f{min(last, function + 1 + int(rng.expovariate(0.5)))}()"
        if roll < locking and depth < 3:
            return holding(function, depth, held)
        if roll < locking + 0.12 and depth < 3:
            then, otherwise = (block(function, depth + 1, held) for _ in range(2))
            return f"if ? {{ {then} }} else {{ {otherwise} }}"
        if rng.random() < accessing:
            return rng.choice(["x += 1", "let s = y", "y = 1"])
        if function == last:
            return ""
        if rng.random() < forking:
            beside = f"t{depth} += spawn {call} {block(function, 3, held)} join t{depth}"
            alone = f"t{depth} = spawn {call} join t{depth}"
            return rng.choice([alone] * 4 + [beside, f"spawn {call}"])
        return f"if ? {{ {call} }}" if rng.random() < 0.6 else ""

    def block(function, depth, held):
        size = rng.randint(1, 3) if depth else rng.randint(2, 4)
        return "\n".join(statement(function, depth, held) for _ in range(size))

    lines = ["shared x, y lock gate"] + [f"lock m{lock}" for lock in range(locks)]
    lines += [f"fn f{function}() {{ {block(function, 0, [])} }}" for function in range(last + 1)]
    lines.append("fn job() { with gate { f0() } }" if is_gated else "fn job() { f0() }")
    main = rng.choice([
        "spawn job() job()",
        "while ? { spawn job() }",
        "spawn job() spawn job() spawn job() job()",
        "while ? { t = spawn job() job() join t }",
    ])
    return "\n".join(lines + [f"fn main() {{ {main} }}"])


def swarm(seed):
    """A call or a thread for each pair of many locks."""
    rng = random.Random(seed)
    locks = [f"m{lock}" for lock in range(int(100 * 2 ** rng.uniform(0, 4)))]
    start, end = rng.choice([("", ""), ("spawn", ""), ("t += spawn", "join t")])
    bodies = ["with p {} with q {}", "with p { with q {} }", "with p { let s = x }", "log()"]
    body = rng.choice(bodies)
    lines = [f"shared x lock {', '.join(locks)} fn move(lock p, lock q) {{ {body} }}"]
    lines += ["fn log() {"] + ["with m0 {}"] * rng.choice([1, 1000]) + ["}"]
    lines += ["fn from(lock p) {"] + [f"{start} move(p, {lock})" for lock in locks] + [end, "}"]
    lines += [f"fn main() {{ {rng.choice(['if', 'while'])} ? {{"]
    return "\n".join(lines + [f"from({lock})" for lock in locks] + ["} }"])


def fault_in(source):
    """Runs the tool, and returns what went wrong, if anything."""
    with tempfile.TemporaryFile("w+") as file:
        file.write(source)
        file.seek(0)
        start = time.monotonic()
        command = ["timeout", str(2 * MAX_SECONDS), sys.argv[1], "-"]
        quiet = subprocess.DEVNULL
        tool = subprocess.Popen(command, stdin=file, stdout=quiet, stderr=quiet)
        _, status, usage = os.wait4(tool.pid, 0)

    seconds, code = time.monotonic() - start, os.waitstatus_to_exitcode(status)
    peak = usage.ru_maxrss * 1024
    if code not in (0, 1, 4) or seconds > MAX_SECONDS or peak > MAX_BYTES:
        return f"exit code {code} after {seconds:.0f} s and {peak / 1e9:.1f} GB"


failures = 0
for make, seeds in [(swarm, 60), (layers, 150)]:
    for seed in range(seeds):
        if fault := fault_in(make(seed)):
            print(f"{make.__name__}({seed}): {fault}", flush=True)
            failures += 1

sys.exit(1 if failures else 0)
