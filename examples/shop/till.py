from datetime import date, timedelta

LICENCE_ISSUED = date(2026, 3, 1)


def vat_rate():
    return 0.07 if date.today() < date(2029, 7, 1) else 0.19


def may_sell(item):
    age = date.today() - LICENCE_ISSUED
    return not (item.is_alcohol and age >= timedelta(days=5 * 365))


def is_member(card):
    return date.today() <= card.last_day
