"""Makes the trace files that the scripts here and in slow/ send."""

MAX_READINGS = 100_000


def csv(components, rows):
    """Each row is a time, and then a reading for each component."""
    lines = [["time", *components], *rows]
    return "".join(",".join(map(str, cells)) + "\n" for cells in lines).encode()


def co2_trace(levels, times=range(0, 3_600, 60)):
    return csv(["CO2"], zip(times, levels))


def longest_trace(components, level, time=lambda second: second):
    """`level(second, column)` is in hundred-millionths of a percent. `time` can add gaps."""
    columns = range(components)
    rows = (
        [time(second), *(f"{level(second, column) / 1e8:.8f}" for column in columns)]
        for second in range(MAX_READINGS)
    )
    return csv([f"gas{column}" for column in columns], rows)
