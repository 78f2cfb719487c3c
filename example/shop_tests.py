"""A small suite whose tests share state by mistake."""
import os
import unittest

settings = {"currency": "USD", "connected": True}


class Shop(unittest.TestCase):
    def test_euro_prices(self):
        settings["currency"] = "EUR"  # It's never put back.

    def test_reset_currency(self):
        settings["currency"] = "USD"

    def test_receipt(self):
        self.assertEqual(settings["currency"], "USD")

    def test_disconnect(self):
        settings["connected"] = False

    def test_query(self):
        if not settings["connected"]:
            os._exit(1)  # This stands for a crash in a native library.

    def test_cart(self):
        self.assertEqual(2 + 2, 4)

    def test_search(self):
        self.assertIn("tea", "teapot")
