// Closes the loops of a village's field survey, and compares each field with its old record.

import ./src/book
