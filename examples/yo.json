{
  "welcome": "\u1eb8 k\u00e1\u00e0b\u1ecd\u0300!",
  "menu": ["Ilé", "Ètò"]
}
