//! Calls the library as an instructor's tool would.
use stet_citations::{stet, Group, Problem, Report, Reporter, Resolver, TableError, Target};

fn resolver() -> Resolver {
    Resolver::new(&[Reporter {
        abbreviation: "U.S.".into(),
        variants: vec![],
    }])
    .unwrap()
}

#[test]
fn a_citation_is_found_across_pieces_and_pages() {
    let mut resolver = resolver();
    for piece in ["\x0cRoe v. Wa", "de, 410\x0cU.", "S. 11", "3 (1973)."] {
        assert!(resolver.push(piece).unwrap().citations.is_empty());
    }
    let ending = resolver.finish().unwrap();
    let roe = Report {
        volume: 410,
        reporter: "U.S.".into(),
        first_page: 113,
    };
    assert_eq!(ending.findings.citations[0].target, Target::Case(roe));
    assert_eq!(
        ending.index[0].to_string(),
        "Roe v. Wade, 410 U.S. 113 (1973)"
    );
    assert_eq!(ending.index[0].pages, [2]);
}

#[test]
fn a_warning_slices_the_callers_own_text() {
    let brief = "“Déjà vu.” Peña v. Doe, 1 F.9th 2 (1990). It is so.";
    let warning = &resolver().push(brief).unwrap().warnings[0];
    let bytes = warning.span.start.offset as usize..warning.span.end_offset as usize;
    assert_eq!(&brief[bytes], "Peña v. Doe, 1 F.9th 2 (1990)");
    assert_eq!(warning.problem, Problem::UnknownReporter("F.9th".into()));
}

#[test]
fn a_bad_table_is_refused_with_its_own_error() {
    let result = Resolver::new(&[Reporter {
        abbreviation: "".into(),
        variants: vec![],
    }]);
    assert!(matches!(
        result,
        Err(stet::Error::Failed(TableError::Unreadable(_)))
    ));
}

#[test]
fn every_member_of_a_very_long_list_is_found() {
    let brief = "§ 1 and ".repeat(100_000) + "§ 2. It is so.";
    assert_eq!(resolver().push(&brief).unwrap().citations.len(), 100_001);
}

#[test]
fn a_very_long_run_of_abbreviations_is_passed_over() {
    let brief = "Xyz. ".repeat(100_000) + "See 1 U.S. 1. It is so.";
    assert_eq!(resolver().push(&brief).unwrap().citations.len(), 1);
}

#[test]
fn each_second_first_page_gives_the_first_report() {
    let brief: String = (1..=20_000)
        .map(|page| format!("Doe v. Roe, 1 U.S. {page} (1990). "))
        .collect();
    let warnings = resolver().push(&(brief + "It is so.")).unwrap().warnings;
    let first = Problem::SecondFirstPage(Report {
        volume: 1,
        reporter: "U.S.".into(),
        first_page: 1,
    });
    assert_eq!(warnings.len(), 19_999);
    assert!(warnings.iter().all(|warning| warning.problem == first));
}

#[test]
fn a_citation_says_which_entry_it_means() {
    let mut resolver = resolver();
    let brief = "29 C.F.R. § 1604.11(a). 42 U.S.C. § 1983. See § 1604.11. It is so.";
    let citations = resolver.push(brief).unwrap().citations;
    let index = resolver.finish().unwrap().index;
    let Target::Indexed(source) = &citations[2].target else {
        panic!("the section wasn't resolved");
    };
    let entry = index
        .iter()
        .find(|entry| entry.source.as_ref() == Some(source))
        .unwrap();
    assert_eq!(entry.group, Group::RulesAndRegulations);
    assert_eq!(entry.to_string(), "29 C.F.R. § 1604.11");
}

#[test]
fn a_very_long_list_of_sections_or_title_is_read() {
    let list = format!("18 U.S.C. §§ {}2. It is so.", "1, ".repeat(100_000));
    assert_eq!(resolver().push(&list).unwrap().citations.len(), 100_001);
    let title = "Xyz, Title 5, ".repeat(30_000) + "Torts 5 (1990). It is so.";
    assert_eq!(resolver().push(&title).unwrap().citations.len(), 1);
}

#[test]
fn a_citation_says_which_docket_it_means() {
    let mut resolver = resolver();
    let brief = "Doe v. Roe, No. 20-123 (D. Mass. 2020). Ace v. Bee, No. 5 (D. Me. 2020). \
                 Doe, slip op. at 5. It is so.";
    let citations = resolver.push(brief).unwrap().citations;
    let index = resolver.finish().unwrap().index;
    let Target::Docketed(docket) = &citations[2].target else {
        panic!("the short citation wasn't resolved");
    };
    let entry = index
        .iter()
        .find(|entry| entry.dockets.contains(docket))
        .unwrap();
    assert_eq!(entry.group, Group::Cases);
    assert_eq!(entry.to_string(), "Doe v. Roe, No. 20-123 (D. Mass. 2020)");
}

#[test]
fn a_very_long_list_of_docket_numbers_is_read() {
    let list = format!(
        "Doe v. Roe, Nos. {}2 (2020). It is so.",
        "1, ".repeat(100_000)
    );
    assert_eq!(resolver().push(&list).unwrap().citations.len(), 1);
    let prose = format!("It lists {}and more. It is so.", "No. 1, ".repeat(30_000));
    assert!(resolver().push(&prose).unwrap().citations.is_empty());
}

#[test]
fn very_long_runs_of_shortened_sections_questions_and_filings_are_read() {
    let count = |brief: String| {
        let findings = resolver().push(&(brief + ". It is so.")).unwrap();
        findings.citations.len()
    };
    let sections = "; 2-2, -3".repeat(50_000);
    assert_eq!(count(format!("18 U.S.C. §§ 2-1{sections}")), 100_001);
    assert_eq!(count("Jo Doe, Is It So? ".repeat(20_000) + "No"), 0);
    assert_eq!(count("Reply Brief 12; ".repeat(30_000) + "R. 4"), 30_001);
}
