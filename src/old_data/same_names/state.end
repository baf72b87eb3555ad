
2668943782 10466 23 2 5145
