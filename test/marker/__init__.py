"""What the scripts use to mark the built program's pages, as a careful colleague would.

It shares no code with the program. An equation is a list of Fractions: a coefficient for each
unknown, and then the constant.
"""
