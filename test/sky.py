"""A whole sky with four telescopes, and notices for it, which the scripts share."""
import math
from datetime import datetime, timedelta


def at(minute):
    return f"{datetime(2027, 3, 1) + timedelta(minutes=minute):%Y-%m-%dT%H:%M:%S}.000Z"


def visibility(minute, telescope, windows):
    return dict(at=at(minute), type="visibility", telescope=telescope["name"], windows=windows)


class Sky:
    def __init__(self, count):
        # A Fibonacci spiral spreads the patches evenly.
        patches = [
            {"name": f"p{i}", "ra": i * 137.50776405 % 360, "dec": math.degrees(math.asin((2 * i + 1) / count - 1))}
            for i in range(count)
        ]
        telescopes = [
            {
                "name": f"t{field}",
                "field_degrees": field,
                "exposure_seconds": 60,
                "turn_seconds_per_degree": 0.5,
                "settle_seconds": 5,
                "parked_at": {"ra": 0, "dec": 0},
            }
            for field in [8, 5, 3, 1.5]
        ]
        self.site = {"minimum_gap_seconds": 900, "patch_degrees": 1.2, "telescopes": telescopes, "patches": patches}
        self.names = [p["name"] for p in patches]

    def alert(self, minute, name, revision, event, ra):
        """A blob on a faint background, so that every patch of the sky is in the queue."""
        weights = [math.exp(-((p["ra"] - ra) / 20) ** 2 - (p["dec"] / 6) ** 2) + 1e-4 for p in self.site["patches"]]
        total = sum(weights)
        shares = {patch: weight / total for patch, weight in zip(self.names, weights)}
        return dict(at=at(minute), type="alert", id=name, revision=revision, event_time=at(event), map=shares)
