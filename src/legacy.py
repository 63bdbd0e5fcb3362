"""The Python side of legacy.stet. It only translates values for the older module."""
from decimal import Decimal

import repricing
from stet import Tag


def dollars_from(cents):
    return Decimal(cents).scaleb(-2)


def rate_from(millionths):
    return Decimal(millionths).scaleb(-6)


def convert(cents, rate, currency):
    return repricing.convert(dollars_from(cents), rate_from(rate), currency)


class Repricer:
    def __init__(self):
        self.repricer = repricing.Repricer()

    @staticmethod
    def new():
        return Repricer()

    def publish(self, item, country, currency, cents, rate, percent_off):
        price, former = self.repricer.publish(
            item, country, currency, dollars_from(cents), rate_from(rate), percent_off
        )
        return Tag(price=price, former=former)
