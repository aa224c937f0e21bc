# clanbook

Collects the returns of a clan's branches for a new edition of its genealogy book.
