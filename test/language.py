"""Words of the language, for the scripts that make up mugs."""
from viewer import COLORS

COLOR_NAMES = list(COLORS.values())
MOTIFS = ["spots", "fans", "spirals", "leaves", "waves"]
