.case-menu { flex: 0 1 auto; min-width: 0; }
span { overflow: hidden; text-overflow: ellipsis; white-space: nowrap; }
