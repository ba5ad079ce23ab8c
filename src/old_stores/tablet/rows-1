ฏbbมุ๓BA1มvkbมุ๓BA2มvk(