@import "stet/look";

@palette { color: #ffd166 }

#stage { display: block; width: 900px; height: 420px; }
