expect line_of("More travel news in twenty minutes.") == "More travel news in twenty minutes.\n"
expect line_of("  iTravel,   on 96.4\u{a0}FM ") == "iTravel, on 96.4 FM\n"
expect line_of("\u{3000}école\u{2003} \u{202f}\{1}\u{a0}") == "école \{1}\n"
