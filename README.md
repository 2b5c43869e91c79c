# sh

Renders commands, pipelines and redirections as safely quoted POSIX shell text. It runs nothing.
