import time
from datetime import datetime

import hardware
from tables import HOLIDAYS, STOCKTAKES


def is_open(now):
    if now.weekday() == 6:
        return False
    if now.date() in HOLIDAYS[now.year]:
        return False
    if now.strftime("%Y-%m-%d") in STOCKTAKES:
        return False
    return 6 <= now.hour < 22


while True:
    hardware.set_lock(not is_open(datetime.now()))
    time.sleep(60)
