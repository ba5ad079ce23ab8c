ฏcbมุ๓BA1มvkbมุ๓BB1มvkbมุ๓BA2มvk(