import test_tabs { css, open_tab }

test "every traveler is drawn" with test_tabs { expect open_tab("/").count(css("svg")) == 12 }
