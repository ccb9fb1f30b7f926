<?xml version="1.0" encoding="utf-8"?>
<resources>
  <string name="welcome">Nnọọ!</string>
  <string name="title">@string/welcome</string>
  <string name="greeting">Kedụ ka <b>ị</b> mere?</string>
</resources>
