expect read(:nights, " 7 ") == :nights(7)
expect read(:nights, "") == :nights(none)
expect read(:nights, "8") is none
expect read(:household, "  ") is none
expect read(:district, "westing") == :district(:westing)
