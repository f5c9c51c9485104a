# An invented district, with one of everything. README.md describes the format.
site | Parish registers of Wendale | 1550-1900

archive | WRO | Wendale Record Office | https://archives.example/wendale
archive | DIO | Diocesan Registry

# How things stood before any change.
parish  | Aldbury, St Peter | Aldbury; Brook End; Coldharbour; Mill Green
parish  | Denton | Denton; Nether Denton
parish  | Eastwick | Eastwick
village | Wendale Forest
village | Fox Moor

alias | Brook End | Bruckend; Broke Ende
alias | Coldharbour | Cold Arbour

merge    | 1655 | Eastwick -> Denton | United under the Commonwealth
split    | 1661 | Denton -> Eastwick | Eastwick | Parted again at the Restoration
split    | 1720 | Aldbury, St Peter -> Brook End, St Mary | Brook End; Mill Green
transfer | 1740-1745 | Aldbury, St Peter -> Denton | Cold Arbour | Known only from the tithe books
found    | 1842 | Forest Church | Wendale Forest
transfer | start of 1858 | -> Denton | Fox Moor | Extra-parochial until then
merge    | 1880 | Denton; Eastwick -> Denton with Eastwick

chapel | Mill Green Chapel | Mill Green; Brook End | baptisms 1680-1850; marriages 1680-1753 | A chapel of ease

register  | Aldbury, St Peter | baptisms, marriages, burials 1558-1642, 1660-1699 | WRO | P1/1
register  | Aldbury, St Peter | baptisms, burials 1700-1812; marriages 1700-1753 | WRO | P1/2
register  | Aldbury, St Peter | baptisms, marriages, burials 1813-1900 | WRO | P1/4
duplicate | Aldbury, St Peter | baptisms, marriages, burials 1604-1645, 1662-1837 | DIO | BT/ALD | Bishop's transcripts

register  | Brook End, St Mary | baptisms, marriages, burials 1720-1900 | WRO | P2/1
register  | Mill Green Chapel | baptisms 1702-1850; marriages 1702-1753 | WRO | P2/C1

register  | Denton | baptisms, marriages, burials 1743-1880 | WRO | P3/1 | Earlier books burnt in 1742
duplicate | Denton | baptisms, marriages, burials 1610-1640, 1662-1741 | DIO | BT/DEN | Bishop's transcripts

register  | Eastwick | baptisms, marriages, burials 1575-1655, 1661-1880 | WRO | P4/1
register  | Forest Church | baptisms, burials 1842-1900; marriages 1846-1900 | WRO | P5/1
register  | Denton with Eastwick | baptisms, marriages, burials 1880-1900 | WRO | P6/1
