"""What a terminal sends for keys that aren't text."""
UP, LEFT, RIGHT = "\x1b[A", "\x1b[D", "\x1b[C"
APPLICATION_UP, APPLICATION_DOWN = "\x1bOA", "\x1bOB"  # Python 3.13 asks for these instead.
HOTKEY = "\x1d"


def ctrl(letter):
    return chr(ord(letter) & 0x1F)


def plain_paste(text):
    return text.replace("\n", "\r")


def bracketed_paste(text):
    return f"\x1b[200~{plain_paste(text)}\x1b[201~"
