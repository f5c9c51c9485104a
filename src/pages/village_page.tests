import /src/samples { section, wendale }

fn page_of(name: Str) -> Text {
  known = wendale()
  village =
    known.villages.first_where(village => village.name.text == name) else panic("it's there")
  render(known, village).into_text()
}

test "a village with an uncertain transfer" {
  page = page_of("Coldharbour")
  expect section(page, "parishes") == [
    "Aldbury, St Peter | — | between 1740 and 1745 | Earliest known",
    "Denton | between 1740 and 1745 | in 1880 | Village transferred Known only from the tithe books",
    "Denton with Eastwick | in 1880 | — | Parishes merged",
  ]
  expect section(page, "baptisms") == [
    "1550–1557 | Aldbury, St Peter | Gap No register or copy is known",
    "1558–1642 | Aldbury, St Peter | Original Wendale Record Office, P1/1",
    "1643–1645 | Aldbury, St Peter | Copy Diocesan Registry, BT/ALD Bishop&#39;s transcripts",
    "1646–1659 | Aldbury, St Peter | Gap No register or copy is known",
    "1660–1699 | Aldbury, St Peter | Original Wendale Record Office, P1/1",
    "1700–1739 | Aldbury, St Peter | Original Wendale Record Office, P1/2",
    "1740–1741 Could be in either | Aldbury, St Peter | Original Wendale Record Office, P1/2",
    "Denton | Copy Diocesan Registry, BT/DEN Bishop&#39;s transcripts",
    "1742 Could be in either | Aldbury, St Peter | Original Wendale Record Office, P1/2",
    "Denton | Gap No register or copy is known",
    "1743–1745 Could be in either | Aldbury, St Peter | Original Wendale Record Office, P1/2",
    "Denton | Original Wendale Record Office, P3/1 Earlier books burnt in 1742",
    "1746–1879 | Denton | Original Wendale Record Office, P3/1 Earlier books burnt in 1742",
    "1880 Could be in either | Denton | Original Wendale Record Office, P3/1 Earlier books burnt in 1742",
    "Denton with Eastwick | Original Wendale Record Office, P6/1",
    "1881–1900 | Denton with Eastwick | Original Wendale Record Office, P6/1",
  ]
}

test "a village that was in no parish" {
  expect section(page_of("Fox Moor"), "burials")[0]
    == "1550–1857 | No known parish | Gap Try the neighbouring parishes"
}
