test "the derby keeps the rules for a shoe file" { expect drawing.problem() is none }
