# Spring
waves pilot arts
pilot cy
arts ann
arts bo
arts dean
hold helpdesk
