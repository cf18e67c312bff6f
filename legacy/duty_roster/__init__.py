"""The older duty roster: a rest-rule checker, and a record of swaps and favors owed."""
