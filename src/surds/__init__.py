"""Exact arithmetic on square roots. It uses only fractions and whole numbers, never a float."""
