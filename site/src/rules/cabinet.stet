// Everything that's kept in the browser.
import json { Json }
import ./report { Report }

pub data Cabinet is Json { reports: List<Report>, open: Size } where open < reports.size

pub fn Cabinet.report(self) -> edit Report { @reports[@open] }
