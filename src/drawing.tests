expect [12ms, 1250ms, 59.99s, 65s, 3h + 7m].map(duration_text)
  == ["12ms", "1.2s", "59.9s", "1m05s", "3h07m"]

expect visible_part("a\tb", 0, 80) == "a       b"
expect visible_part("a\tb", 6, 80) == "  b"
expect visible_part("日本語", 1, 3) == " 本"
