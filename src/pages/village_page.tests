import /src/samples { site_of, wendale_file }
import /src/scraping { village_page, section }

test "a village with an uncertain transfer" {
  page = village_page(site_of(wendale_file), "Coldharbour")
  expect section(page, "parishes") == [
    "Aldbury, St Peter | — | between 1740 and 1745 | Earliest known",
    "Denton | between 1740 and 1745 | in 1880 | Village transferred Known only from the tithe books",
    "Denton with Eastwick | in 1880 | — | Parishes merged",
  ]
  expect section(page, "baptisms") == [
    "1550–1557 | Aldbury, St Peter | Gap No register or copy is known",
    "1558–1642 | Aldbury, St Peter | Original Wendale Record Office, P1/1",
    "1643–1645 | Aldbury, St Peter | Copy Diocesan Registry, BT/ALD Bishop&#39;s transcripts",
    "1646–1659 | Aldbury, St Peter | Gap No register or copy is known",
    "1660–1699 | Aldbury, St Peter | Original Wendale Record Office, P1/1",
    "1700–1739 | Aldbury, St Peter | Original Wendale Record Office, P1/2",
    "1740–1741 Could be in either | Aldbury, St Peter | Original Wendale Record Office, P1/2",
    "Denton | Copy Diocesan Registry, BT/DEN Bishop&#39;s transcripts",
    "1742 Could be in either | Aldbury, St Peter | Original Wendale Record Office, P1/2",
    "Denton | Gap No register or copy is known",
    "1743–1745 Could be in either | Aldbury, St Peter | Original Wendale Record Office, P1/2",
    "Denton | Original Wendale Record Office, P3/1 Earlier books burnt in 1742",
    "1746–1879 | Denton | Original Wendale Record Office, P3/1 Earlier books burnt in 1742",
    "1880 Could be in either | Denton | Original Wendale Record Office, P3/1 Earlier books burnt in 1742",
    "Denton with Eastwick | Original Wendale Record Office, P6/1",
    "1881–1900 | Denton with Eastwick | Original Wendale Record Office, P6/1",
  ]
}

test "a village that was in no parish" {
  expect section(village_page(site_of(wendale_file), "Fox Moor"), "burials")[0]
    == "1550–1857 | No known parish | Gap Try the neighbouring parishes"
}

// Upton moves from Ash to Elm in 1700-1760, and these mergers follow.
fn upton_page(mergers: [Str]) -> Text {
  site = site_of("""
    site | Dale | 1650-1800
    parish | Ash | Upton; Ash
    parish | Elm | Elm
    {mergers.map(merger => "merge | {merger}").join("\n")}
    transfer | 1700-1760 | Ash -> Elm | Upton
    """)
  village_page(site, "Upton")
}

// Each row of Upton's burials, as its years and parishes.
fn upton_rows(mergers: [Str]) -> Text {
  section(upton_page(mergers), "burials")
    .map(
      line => line.cut_text(" | Gap").0
        .replace(" Could be in either", "")
        .replace(" Could be in any", "")
    )
    .join(" ")
    .replace(" |", "")
}

const three_mergers: [Str] = [
  "start of 1740 | Oak -> Yew",
  "1730 | Elm -> Fir",
  "1720-1725 | Ash -> Oak",
]

test "each side of a transfer is followed through the mergers inside its years" {
  expect upton_rows(["1750 | Elm -> Oak"])
    == "1650–1699 Ash 1700–1749 Ash Elm 1750 Ash Elm Oak 1751–1760 Ash Oak 1761–1800 Oak"
  expect upton_rows(["1750 | Ash -> Oak"])
    == "1650–1699 Ash 1700–1749 Ash Elm 1750 Ash Oak Elm 1751–1760 Oak Elm 1761–1800 Elm"
  expect upton_rows(["1750 | Ash; Elm -> Oak"])
    == "1650–1699 Ash 1700–1749 Ash Elm 1750 Ash Oak Elm 1751–1800 Oak"
  expect upton_rows(three_mergers)
    == "1650–1699 Ash 1700–1719 Ash Elm 1720–1725 Ash Oak Elm 1726–1729 Oak Elm 1730 Oak Elm Fir "
      + "1731–1739 Oak Fir 1740–1760 Yew Fir 1761–1800 Fir"
}

test "the old side follows a merger that may have come first, however late that may end" {
  (first, rows) = each(
    (1700, "1700–1760 Ash Oak Elm"),
    (1710, "1700–1709 Ash Elm 1710–1760 Ash Oak Elm"),
    (1760, "1700–1759 Ash Elm 1760 Ash Oak Elm"),
  )
  last = if first == 1700 { 1761 } else { each(1760, 1780, 9999) }
  expect upton_rows(["{first}-{last} | Ash -> Oak"]) == "1650–1699 Ash {rows} 1761–1800 Elm"
}

test "a merger with just the transfer's date follows the transfer, as a later one does" {
  expect upton_rows(["{each("1700-1760", "start of 1761", "1761-1770")} | Ash -> Oak"])
    == "1650–1699 Ash 1700–1760 Ash Elm 1761–1800 Elm"
}

test "a merger at the start of a transfer's second or last year is inside it" {
  expect upton_rows(["start of 1701 | Elm -> Fir", "start of 1760 | Ash -> Oak"])
    == "1650–1699 Ash 1700 Ash Elm 1701–1759 Ash Fir 1760 Oak Fir 1761–1800 Fir"
}

test "the list of parishes says when the village may have come and gone" {
  expect section(upton_page(three_mergers), "parishes") == [
    "Ash | — | between 1700 and 1725 | Earliest known",
    "Elm | between 1700 and 1730 | in 1730 | Village transferred",
    "Oak | between 1720 and 1725 | between 1720 and 1739 | Parishes merged",
    "Fir | between 1730 and 1760 | — | Parishes merged",
    "Yew | at the start of 1740 | between 1740 and 1760 | Parishes merged",
  ]
}

test "the list has the old side for no year after the transfer's last" {
  expect section(upton_page(["1710-{each(1760, 1780)} | Ash -> Oak"]), "parishes") == [
    "Ash | — | between 1700 and 1760 | Earliest known",
    "Elm | between 1700 and 1760 | — | Village transferred",
    "Oak | between 1710 and 1760 | between 1710 and 1760 | Parishes merged",
  ]
}

test "a parish where both sides meet is listed once" {
  expect section(upton_page(["{each(1700, 1710)}-1780 | Ash -> Elm"]), "parishes") == [
    "Ash | — | between 1700 and 1760 | Earliest known",
    "Elm | between 1700 and 1760 | — | Village transferred",
  ]
  expect section(upton_page(["1750 | Ash; Elm -> Oak"]), "parishes") == [
    "Ash | — | between 1700 and 1750 | Earliest known",
    "Elm | between 1700 and 1750 | in 1750 | Village transferred",
    "Oak | in 1750 | — | Parishes merged",
  ]
  expect section(upton_page(["1750 | Ash -> Elm"]), "parishes") == [
    "Ash | — | between 1700 and 1750 | Earliest known",
    "Elm | between 1700 and 1750 | — | Village transferred",
  ]
  expect section(upton_page(["1750 | Elm -> Ash"]), "parishes") == [
    "Ash | — | — | Earliest known",
    "Elm | between 1700 and 1750 | in 1750 | Village transferred",
  ]
}

test "a chapel comes before the parishes, and is listed once where it may be a parish" {
  page = village_page(site_of(samples.chapel_then_parish), "Brook")
  expect section(page, "marriages") == [
    "1700–1719 | Ash | Original Record Office, Ash/1",
    "1720–1753 | St Anne (chapel) | Original Record Office, Anne/1",
    "Ash | Original Record Office, Ash/1",
    "1754–1836 | Ash | Original Record Office, Ash/1",
    "1837–1849 | St Anne (chapel) | Original Record Office, Anne/1",
    "Ash | Original Record Office, Ash/1",
    "1850 Could be in either | Ash | Original Record Office, Ash/1",
    "St Anne | Original Record Office, Anne/2",
    "1851–1900 | St Anne | Original Record Office, Anne/2",
  ]
  expect page.contains(`<th scope="row" rowspan="2">1720–1753</th>`)
}

test "a chapel serves a village while that may share a parish with its first" {
  page = village_page(site_of(samples.chapel_then_parish), "Mill")
  expect section(page, "baptisms") == [
    "1700–1719 | Ash | Original Record Office, Ash/1",
    "1720–1799 | St Anne (chapel) | Original Record Office, Anne/1",
    "Ash | Original Record Office, Ash/1",
    "1800–1805 Could be in either | St Anne (chapel) | Original Record Office, Anne/1",
    "Ash | Original Record Office, Ash/1",
    "Elm | Original Record Office, Elm/1",
    "1806–1900 | Elm | Original Record Office, Elm/1",
  ]
  expect page.contains(`class="doubtful" rowspan="3">1800–1805`)
}

test "the mother church's original hides neither a chapel's copy nor its gap" {
  expect section(village_page(site_of(samples.chapel_of_ease), "Brook"), "baptisms")[1..5] == [
    "1720–1749 | St Anne (chapel) | Copy Record Office, BT/Anne",
    "Ash | Original Record Office, Ash/1",
    "1750–1759 | St Anne (chapel) | Gap No register or copy is known",
    "Ash | Original Record Office, Ash/1",
  ]
}

test "each line serves just its own villages, and chapels are in order of name" {
  site = site_of(samples.three_chapels)
  expect section(village_page(site, "Elm"), "baptisms") == [
    "1700–1749 | Elm | Original Record Office, Elm/1",
    "1750–1755 Could be in either | Elm | Original Record Office, Elm/1",
    "Ash | Original Record Office, Ash/1",
    "1756–1799 | Elm (chapel) | Original Record Office, Elm/1",
    "Ash | Original Record Office, Ash/1",
    "1800–1900 | Elm (chapel) | Original Record Office, Elm/1",
    "St Anne (chapel) | Original Record Office, Anne/1",
    "Ash | Original Record Office, Ash/1",
  ]
  expect section(village_page(site, "Moor"), "baptisms")[1..] == [
    "1820–1900 | Moor Chapel (chapel) | Original Record Office, Moor/1",
    "No known parish | Gap Try the neighbouring parishes",
  ]
}

test "a village's other names stand under its heading, if it has any" {
  expect village_page(site_of(wendale_file), "Brook End")
    .contains("</h1>\n<p>Also written Broke Ende; Bruckend</p>\n<figure")
  expect village_page(site_of(wendale_file), "Fox Moor").contains("</h1>\n<figure")
}
