expect Separator.of(each(".", "__", "/", "→", "]", " to ")) is not none
expect Separator.of(each("", "\"", "[", "-[", "0", "x9")) is none
