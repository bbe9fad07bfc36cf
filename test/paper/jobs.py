"""Describes a job by its rooms and surfaces, and writes it out as the page would save it."""
import dataclasses
import itertools
import json

PRODUCT = "Estate emulsion no. 229, two coats on a tinted primer, by brush"


@dataclasses.dataclass(frozen=True)
class Material:
    kind: str
    number: int
    name: str
    pattern: str
    product: str


@dataclasses.dataclass
class Surface:
    """Sizes are in meters, and an opening is a kind and a size. A bare surface has no material."""
    name: str
    material: Material | None
    size: tuple = (2, 2)
    openings: tuple = ()
    laid_over: str | None = None


@dataclasses.dataclass
class Room:
    """A meeting is two surfaces' names. The schemes are all alike, and the first is chosen."""
    name: str
    surfaces: list
    schemes: tuple = ("Scheme A",)
    meetings: tuple = ()


@dataclasses.dataclass
class Job:
    name: str
    rooms: list
    units: str = "metric"


def paint(number):
    return Material("paint", number, f"Paint {number}", "matte", PRODUCT)


def numbered_walls(count):
    """Each wall is 2 m square, and has the paint with its number."""
    return [Surface(f"Wall {it}", paint(it)) for it in range(1, count + 1)]


def room_of_walls(name, count, scheme_names=("Scheme A",), all_meet=False):
    walls = numbered_walls(count)
    meetings = itertools.combinations((it.name for it in walls), 2) if all_meet else ()
    return Room(name, walls, tuple(scheme_names), tuple(meetings))


def saved_text(job):
    used = (it.material for room in job.rooms for it in room.surfaces if it.material)
    materials = sorted(set(used), key=lambda it: (it.kind, it.number))
    last_numbers = {it.kind: it.number for it in materials}
    return json.dumps({
        "name": job.name,
        "units": job.units,
        "library": [[saved_entry(it) for it in materials], list(last_numbers.items())],
        "rooms": list(enumerate(saved_room(it) for it in job.rooms)),
        "next_id": len(job.rooms),
    })


def saved_code(material):
    return {"kind": material.kind, "number": material.number}


def saved_entry(material):
    look = {"pattern": material.pattern, "color": "#aab49a", "detail": "#808e72"}
    return {
        "code": saved_code(material),
        "material": {"name": material.name, "look": look, "product": material.product},
    }


def saved_room(room):
    numbered = list(enumerate(room.surfaces, 1))
    ids = {it.name: number for number, it in numbered}
    finishes = [[number, saved_code(it.material)] for number, it in numbered if it.material]
    pairs = (sorted(ids[name] for name in it) for it in room.meetings)
    return {
        "name": room.name,
        "surfaces": [[number, saved_surface(it, ids)] for number, it in numbered],
        "meetings": [{"first": first, "second": second} for first, second in pairs],
        "schemes": list(enumerate(
            {"name": it, "finishes": finishes, "seed": 0} for it in room.schemes)),
        "chosen_id": 0,
        "next_id": len(room.surfaces) + len(room.schemes),
    }


def saved_surface(surface, ids):
    openings = [{"kind": kind, "size": saved_size(size)} for kind, size in surface.openings]
    measure = {"pieces": [saved_size(surface.size)], "openings": openings}
    seat = {"host_id": ids[surface.laid_over]} if surface.laid_over else {}
    return {"name": surface.name, "measure": measure, **seat}


def saved_size(size):
    """Sides are saved in tenths of a millimeter."""
    width, height = (round(meters * 10_000) for meters in size)
    return {"width": width, "height": height, "count": 1}
