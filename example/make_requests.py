"""Prints made-up service requests for requests.fields: python3 make_requests.py COUNT"""
import csv
import datetime
import pathlib
import random
import sys

FIRST_DAY = datetime.date(2026, 1, 1)
SERVICES = {"missed bin": 38, "pothole": 24, "lighting": 14, "bulky": 12, "fly-tip": 9, "complaint": 3}


def make_request(reference, rng):
    def chance(percent):
        return rng.random() < percent / 100

    def flag(percent):
        return "true" if chance(percent) else "false"

    [service] = rng.choices(list(SERVICES), SERVICES.values())
    received = FIRST_DAY + datetime.timedelta(rng.randrange(365))
    request = dict(
        reference=reference,
        channel="web" if chance(80) else rng.choice(["phone", "email"]),
        received=received,
        service=service,
        ward=rng.randrange(1, 60),
        priority=3 if chance(90) else rng.randrange(1, 3),
        is_hazardous="false",
        is_closed=flag(85),
    )
    if request["is_closed"] == "true":
        request["closed_on"] = received + datetime.timedelta(rng.randrange(30))
    if service in ("pothole", "lighting", "fly-tip"):
        request["easting"] = rng.randrange(380_000, 440_000)
        request["northing"] = rng.randrange(200_000, 260_000)
        request["street_id"] = rng.randrange(10**7, 10**8)
    if service in ("missed bin", "bulky"):
        request["property_id"] = rng.randrange(10**10, 10**11)
    if service == "pothole":
        request.update(defect_depth_mm=rng.randrange(20, 150), is_on_carriageway=flag(70))
    if service == "lighting":
        request.update(lamp_number=rng.randrange(1, 90), lamp_fault=rng.choice(["out", "flickering"]))
    if service == "missed bin":
        request.update(bin_kind=rng.choice(["refuse", "recycling", "garden"]), missed_on=received)
    if service == "bulky":
        items = rng.randrange(1, 6)
        request.update(bulky_items=items, fee_pence=1200 * items, payment_id=rng.getrandbits(60))
    if service == "fly-tip":
        request.update(tipped_material=rng.choice(["rubble", "tyres, oil"]), is_hazardous=flag(15))
    if service == "complaint":
        request.update(complaint_stage=rng.randrange(1, 3), complaint_officer=f"Officer {rng.randrange(9)}")
        if chance(20):
            request["compensation_pence"] = 2500 * rng.randrange(1, 9)
        if chance(5):
            request["ombudsman_case"] = f"LG-{reference}"
    if service == "complaint" or chance(12):
        request["customer_name"] = f"Resident {rng.randrange(10**5)}"
        if chance(75):
            request["customer_email"] = f"resident{rng.randrange(10**5)}@example.org"
        if chance(40):
            request["customer_phone"] = f"07700 900{rng.randrange(1000):03}"
    if service == "complaint" or chance(6):
        request["description"] = f'Reported {rng.randrange(2, 9)} times, and told it was "in hand"'
    return request


def main():
    lines = pathlib.Path(__file__).with_name("requests.fields").read_text().splitlines()
    names = [line.split(":")[0] for line in lines if line and not line.startswith("#")]
    writer = csv.DictWriter(sys.stdout, names, lineterminator="\n")
    writer.writeheader()
    rng = random.Random(1)
    for number in range(int(sys.argv[1])):
        writer.writerow(make_request(100_000 + number, rng))


main()
