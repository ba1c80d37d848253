"""The planners' older module. It works on plain Python values, and knows nothing of the command."""


def closing_hour(forecast, flood_level):
    """Returns the hour at which the river first reaches flood_level, or None if it never does.

    The forecast is a list of (hour, level) in order of time, and the river is taken to move in a
    straight line between readings. The hour is rounded down, so a road never closes too late.
    """
    first_hour, first_level = forecast[0]
    if first_level >= flood_level:
        return first_hour

    for (start, low), (end, high) in zip(forecast, forecast[1:]):
        if high >= flood_level:
            return start + int((flood_level - low) * (end - start) // (high - low))
    return None
