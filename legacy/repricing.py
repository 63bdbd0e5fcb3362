"""The marketplace's older repricing module.

It converts a seller's dollar price into a local currency, and remembers the last price that it
published for each item in each country. It knows nothing about the command that shadows it.
"""
from decimal import ROUND_HALF_UP, Decimal

DECIMAL_PLACES = {"BRL": 2, "CHF": 2, "EUR": 2, "JPY": 0, "KWD": 3}

# One (step, ending) for each currency, in its smallest unit. Countries that share a currency have
# to share its ending.
ENDINGS = {"BRL": (100, 90), "CHF": (100, 90), "EUR": (100, 99), "JPY": (100, 80), "KWD": (500, 250)}

TOLERANCE_PERCENT = 1


def convert(dollars, rate, currency):
    """Converts Decimal dollars at a Decimal rate, to a count of the currency's smallest unit."""
    amount = (dollars * rate).scaleb(DECIMAL_PLACES[currency])
    return int(amount.quantize(Decimal(1), rounding=ROUND_HALF_UP))


def tidy(amount, currency):
    """Rounds to the nearest price that has the currency's ending."""
    step, ending = ENDINGS[currency]
    steps = (amount - ending + step // 2) // step
    return max(steps, 0) * step + ending


class Repricer:
    def __init__(self):
        self.last_published = {}

    def publish(self, item, country, currency, dollars, rate, percent_off=None):
        """Returns today's price, and the former price to show beside it or None."""
        amount = convert(dollars, rate, currency)
        regular = tidy(amount, currency)
        price = tidy(amount * (100 - percent_off) // 100, currency) if percent_off else regular

        if (item, country) in self.last_published:
            last_price, last_former, last_percent_off = self.last_published[item, country]
            is_close = abs(price - last_price) * 100 < last_price * TOLERANCE_PERCENT
            if is_close and percent_off == last_percent_off:
                return last_price, last_former

        former = regular if regular > price else None
        self.last_published[item, country] = (price, former, percent_off)
        return price, former
