from datetime import date

HOLIDAYS = {
    2027: [date(2027, 1, 1), date(2027, 3, 26), date(2027, 12, 25)],
    2028: [date(2028, 1, 1), date(2028, 4, 14), date(2028, 12, 25)],
}
STOCKTAKES = ["2027-02-27", "2028-02-28"]
