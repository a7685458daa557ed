# boxunion
A Stet package that measures the exact union of boxes in several dimensions.
