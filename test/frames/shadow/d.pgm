P2
# a frame
128 128
255
0 0 0 0 0 0 0 0 0 0 0 0 0 0 0 0 0 0 0 0 0 0 0 0 0 0 0 0 0 0 0 0 0 0 0 0 0 0 0 0 0 0 0 0 0 0 0 0 0 0 0 0 0 0 0 0 128 128 128 128 128 128 128 128 128 128 128 128 128 128 128 128 0 0 0 0 0 0 0 0 0 0 0 0 0 0 0 0 0 0 0 0 0 0 0 0 0 0 0 0 0 0 0 0 0 0 0 0 0 0 0 0 0 0 0 0 0 0 0 0 0 0 0 0 0 0 0 0
0 0 0 0 0 0 0 0 0 0 0 0 0 0 0 0 0 0 0 0 0 0 0 0 0 0 0 0 0 0 0 0 0 0 0 0 0 0 0 0 0 0 0 0 0 0 0 0 0 0 128 128 128 128 128 128 128 128 128 128 128 128 128 128 128 128 128 128 128 128 128 128 128 128 128 128 128 128 0 0 0 0 0 0 0 0 0 0 0 0 0 0 0 0 0 0 0 0 0 0 0 0 0 0 0 0 0 0 0 0 0 0 0 0 0 0 0 0 0 0 0 0 0 0 0 0 0 0
0 0 0 0 0 0 0 0 0 0 0 0 0 0 0 0 0 0 0 0 0 0 0 0 0 0 0 0 0 0 0 0 0 0 0 0 0 0 0 0 0 0 0 0 0 0 128 128 128 128 128 128 128 128 128 128 128 128 128 128 128 128 128 128 128 128 128 128 128 128 128 128 128 128 128 128 128 128 128 128 128 128 0 0 0 0 0 0 0 0 0 0 0 0 0 0 0 0 0 0 0 0 0 0 0 0 0 0 0 0 0 0 0 0 0 0 0 0 0 0 0 0 0 0 0 0 0 0
0 0 0 0 0 0 0 0 0 0 0 0 0 0 0 0 0 0 0 0 0 0 0 0 0 0 0 0 0 0 0 0 0 0 0 0 0 0 0 0 0 0 0 128 128 128 128 128 128 128 128 128 128 128 128 128 36 46 58 73 90 108 128 147 166 183 199 212 222 228 229 227 128 128 128 128 128 128 128 128 128 128 128 128 128 0 0 0 0 0 0 0 0 0 0 0 0 0 0 0 0 0 0 0 0 0 0 0 0 0 0 0 0 0 0 0 0 0 0 0 0 0 0 0 0 0 0 0
0 0 0 0 0 0 0 0 0 0 0 0 0 0 0 0 0 0 0 0 0 0 0 0 0 0 0 0 0 0 0 0 0 0 0 0 0 0 0 0 128 128 128 128 128 128 128 128 128 128 128 27 26 27 32 40 51 64 80 97 116 135 154 172 189 203 215 224 229 229 226 218 207 192 174 153 132 128 128 128 128 128 128 128 128 128 128 128 0 0 0 0 0 0 0 0 0 0 0 0 0 0 0 0 0 0 0 0 0 0 0 0 0 0 0 0 0 0 0 0 0 0 0 0 0 0 0 0
0 0 0 0 0 0 0 0 0 0 0 0 0 0 0 0 0 0 0 0 0 0 0 0 0 0 0 0 0 0 0 0 0 0 0 0 0 0 128 128 128 128 128 128 128 128 128 41 33 28 26 26 29 36 45 56 71 87 104 123 142 160 178 194 207 218 225 229 229 224 216 204 188 170 149 128 106 85 66 49 37 128 128 128 128 128 128 128 128 128 0 0 0 0 0 0 0 0 0 0 0 0 0 0 0 0 0 0 0 0 0 0 0 0 0 0 0 0 0 0 0 0 0 0 0 0 0 0
0 0 0 0 0 0 0 0 0 0 0 0 0 0 0 0 0 0 0 0 0 0 0 0 0 0 0 0 0 0 0 0 0 0 0 0 128 128 128 128 128 128 128 128 56 45 37 30 27 26 27 32 39 50 62 77 94 111 130 148 166 183 198 211 221 227 229 228 223 213 200 184 165 145 123 102 81 63 47 35 28 108 109 36 128 128 128 128 128 128 128 128 0 0 0 0 0 0 0 0 0 0 0 0 0 0 0 0 0 0 0 0 0 0 0 0 0 0 0 0 0 0 0 0 0 0 0 0
0 0 0 0 0 0 0 0 0 0 0 0 0 0 0 0 0 0 0 0 0 0 0 0 0 0 0 0 0 0 0 0 0 0 128 128 128 128 128 128 128 73 60 49 40 33 28 26 26 29 35 44 55 69 84 101 119 137 155 173 189 203 214 223 228 229 227 220 210 197 180 161 140 119 98 78 60 45 34 27 26 109 111 50 68 88 111 128 128 128 128 128 128 128 0 0 0 0 0 0 0 0 0 0 0 0 0 0 0 0 0 0 0 0 0 0 0 0 0 0 0 0 0 0 0 0 0 0
0 0 0 0 0 0 0 0 0 0 0 0 0 0 0 0 0 0 0 0 0 0 0 0 0 0 0 0 0 0 0 0 128 128 128 128 128 128 128 77 65 53 43 35 30 26 26 27 32 39 49 61 75 91 108 126 144 162 179 194 207 218 225 229 229 226 218 207 193 176 157 136 115 94 75 57 43 33 27 26 30 111 113 69 90 113 137 160 182 128 128 128 128 128 128 128 0 0 0 0 0 0 0 0 0 0 0 0 0 0 0 0 0 0 0 0 0 0 0 0 0 0 0 0 0 0 0 0
0 0 0 0 0 0 0 0 0 0 0 0 0 0 0 0 0 0 0 0 0 0 0 0 0 0 0 0 0 0 128 128 128 128 128 128 128 82 69 57 47 38 32 28 26 26 29 35 44 54 67 82 98 115 133 151 168 184 199 211 220 227 229 229 224 216 204 189 172 152 132 111 90 71 55 41 32 26 26 30 40 114 117 92 115 138 162 183 202 216 226 128 128 128 128 128 128 128 0 0 0 0 0 0 0 0 0 0 0 0 0 0 0 0 0 0 0 0 0 0 0 0 0 0 0 0 0 0
0 0 0 0 0 0 0 0 0 0 0 0 0 0 0 0 0 0 0 0 0 0 0 0 0 0 0 0 0 128 128 128 128 128 128 86 73 61 50 41 34 29 26 26 28 32 39 49 60 74 89 105 123 140 158 174 190 203 214 223 228 229 228 222 213 200 185 167 148 127 107 87 68 52 39 31 26 26 31 41 55 117 121 116 140 163 184 202 217 226 229 227 219 128 128 128 128 128 128 0 0 0 0 0 0 0 0 0 0 0 0 0 0 0 0 0 0 0 0 0 0 0 0 0 0 0 0 0
0 0 0 0 0 0 0 0 0 0 0 0 0 0 0 0 0 0 0 0 0 0 0 0 0 0 0 128 128 128 128 128 128 89 76 64 54 44 37 31 27 26 26 30 36 44 54 67 81 96 113 130 148 164 180 195 207 218 225 229 229 226 220 210 197 181 163 143 123 103 83 65 50 38 30 26 27 32 42 57 75 121 126 141 164 185 203 217 226 229 227 219 205 186 163 128 128 128 128 128 128 0 0 0 0 0 0 0 0 0 0 0 0 0 0 0 0 0 0 0 0 0 0 0 0 0 0 0
0 0 0 0 0 0 0 0 0 0 0 0 0 0 0 0 0 0 0 0 0 0 0 0 0 0 128 128 128 128 128 92 80 68 57 47 39 33 28 26 26 28 33 40 49 60 73 88 104 121 138 155 171 186 200 211 220 226 229 229 225 217 207 193 177 158 139 119 99 79 62 48 36 29 26 27 33 44 58 76 97 126 130 165 186 204 217 226 229 227 219 205 186 164 139 113 89 128 128 128 128 128 0 0 0 0 0 0 0 0 0 0 0 0 0 0 0 0 0 0 0 0 0 0 0 0 0 0
0 0 0 0 0 0 0 0 0 0 0 0 0 0 0 0 0 0 0 0 0 0 0 0 0 128 128 128 128 128 83 71 60 50 41 35 29 26 26 27 30 36 44 54 66 80 95 111 128 145 161 177 192 204 215 223 228 229 228 223 215 203 189 172 154 134 114 95 76 59 45 35 28 26 28 34 45 60 78 99 122 131 135 187 204 218 226 229 227 219 205 187 164 140 114 90 67 48 128 128 128 128 128 0 0 0 0 0 0 0 0 0 0 0 0 0 0 0 0 0 0 0 0 0 0 0 0 0
0 0 0 0 0 0 0 0 0 0 0 0 0 0 0 0 0 0 0 0 0 0 0 128 128 128 128 128 85 73 62 52 44 36 31 27 26 26 29 33 40 50 61 73 87 103 119 136 152 168 183 197 209 218 225 229 229 227 221 212 200 185 168 149 130 110 91 73 57 43 33 27 26 28 35 47 62 80 101 123 146 135 139 205 218 226 229 227 219 205 187 165 141 115 91 68 49 35 27 26 128 128 128 128 128 0 0 0 0 0 0 0 0 0 0 0 0 0 0 0 0 0 0 0 0 0 0 0
0 0 0 0 0 0 0 0 0 0 0 0 0 0 0 0 0 0 0 0 0 0 128 128 128 128 128 76 65 55 46 38 32 28 26 26 27 31 37 45 55 67 80 95 111 127 143 159 175 189 202 212 221 227 229 229 225 218 209 196 181 163 145 125 106 87 69 54 41 32 27 26 29 36 48 64 82 103 125 147 169 139 142 218 227 229 227 219 205 187 165 141 116 92 69 50 36 28 26 31 42 128 128 128 128 128 0 0 0 0 0 0 0 0 0 0 0 0 0 0 0 0 0 0 0 0 0 0
0 0 0 0 0 0 0 0 0 0 0 0 0 0 0 0 0 0 0 0 0 128 128 128 128 128 67 57 48 40 34 29 26 26 27 30 35 42 51 62 74 88 103 118 134 150 166 181 194 206 216 223 228 229 228 223 216 205 192 176 159 140 121 102 83 66 51 39 31 26 26 30 38 50 65 84 105 127 149 170 190 142 145 227 229 227 219 205 187 166 142 117 93 70 51 37 28 26 30 41 58 80 128 128 128 128 128 0 0 0 0 0 0 0 0 0 0 0 0 0 0 0 0 0 0 0 0 0
0 0 0 0 0 0 0 0 0 0 0 0 0 0 0 0 0 0 0 0 128 128 128 128 128 58 50 42 35 30 27 26 26 28 33 39 47 57 68 81 95 111 126 142 158 173 187 199 210 219 225 229 229 227 221 213 202 188 172 154 136 116 97 79 63 49 38 30 26 26 30 39 51 67 86 107 128 150 172 191 207 145 146 229 227 219 205 188 167 143 118 94 71 52 37 28 26 29 40 56 77 102 129 128 128 128 128 128 0 0 0 0 0 0 0 0 0 0 0 0 0 0 0 0 0 0 0 0
0 0 0 0 0 0 0 0 0 0 0 0 0 0 0 0 0 0 0 128 128 128 128 60 51 43 37 31 28 26 26 27 31 36 44 53 63 75 89 103 118 134 149 165 179 192 204 214 222 227 229 229 225 219 210 198 184 167 150 131 112 93 76 60 47 36 29 26 26 31 40 53 69 88 108 130 152 173 192 207 220 146 147 227 219 205 188 167 144 119 95 72 53 38 29 26 29 38 54 75 99 126 153 178 200 128 128 128 128 0 0 0 0 0 0 0 0 0 0 0 0 0 0 0 0 0 0 0
0 0 0 0 0 0 0 0 0 0 0 0 0 0 0 0 0 0 128 128 128 128 52 44 38 32 28 26 26 27 30 34 41 49 59 70 83 97 111 126 142 157 172 185 198 209 217 224 228 229 228 224 216 206 194 179 163 145 126 108 89 72 57 44 35 28 26 27 32 42 55 71 90 110 132 153 174 192 208 220 227 147 146 219 206 188 168 144 120 96 74 54 39 29 26 28 37 52 72 96 123 149 175 197 215 226 128 128 128 128 0 0 0 0 0 0 0 0 0 0 0 0 0 0 0 0 0 0
0 0 0 0 0 0 0 0 0 0 0 0 0 0 0 0 0 128 128 128 128 45 39 33 29 27 26 26 28 33 38 46 55 66 78 91 105 119 134 149 164 178 191 203 213 220 226 229 229 227 221 213 203 190 175 158 140 122 103 86 69 54 42 33 27 26 27 33 43 56 73 92 112 134 155 175 193 209 220 227 229 146 145 206 189 168 145 121 97 75 55 40 30 26 28 36 50 70 93 119 146 172 194 212 224 229 227 128 128 128 128 0 0 0 0 0 0 0 0 0 0 0 0 0 0 0 0 0
0 0 0 0 0 0 0 0 0 0 0 0 0 0 0 0 128 128 128 128 39 34 30 27 26 26 28 31 36 43 52 61 73 85 99 113 127 142 157 171 184 197 207 216 223 227 229 229 225 219 210 199 185 170 153 135 117 99 82 66 52 40 32 27 26 28 34 45 58 75 94 114 135 156 176 194 209 220 227 229 227 145 142 189 169 146 122 98 76 56 41 30 26 27 35 49 68 91 116 143 168 191 210 223 229 228 219 203 128 128 128 128 0 0 0 0 0 0 0 0 0 0 0 0 0 0 0 0
0 0 0 0 0 0 0 0 0 0 0 0 0 0 0 128 128 128 128 35 30 27 26 26 27 30 35 41 49 58 69 80 93 107 121 135 150 164 178 190 202 211 219 225 229 229 228 223 216 207 195 181 165 148 131 113 95 78 63 49 38 31 26 26 29 36 46 60 77 95 116 137 158 177 195 210 221 228 229 226 219 142 139 169 147 123 99 77 58 42 31 26 27 34 47 65 88 113 139 165 188 208 221 229 229 221 206 186 160 128 128 128 128 0 0 0 0 0 0 0 0 0 0 0 0 0 0 0
0 0 0 0 0 0 0 0 0 0 0 0 0 0 128 128 128 128 31 28 26 26 27 29 33 39 46 55 65 76 88 101 115 129 143 157 171 184 196 206 215 222 227 229 229 226 221 213 203 191 176 161 144 126 108 91 74 60 47 37 30 26 26 30 37 48 62 79 97 118 139 159 179 196 210 221 228 229 226 219 206 139 135 147 124 100 78 59 43 32 26 26 33 45 63 85 110 136 161 185 205 220 228 229 223 209 190 165 138 109 128 128 128 128 0 0 0 0 0 0 0 0 0 0 0 0 0 0
0 0 0 0 0 0 0 0 0 0 0 0 0 0 128 128 128 128 26 26 26 29 32 38 44 52 62 72 84 96 110 123 137 151 165 178 190 201 211 219 224 228 229 228 225 219 210 199 186 172 156 139 121 104 87 71 57 45 35 29 26 26 30 38 49 64 80 99 120 140 161 180 197 211 221 228 229 226 219 206 190 136 131 125 102 79 60 44 32 26 26 32 44 61 82 106 132 158 182 202 218 227 229 224 212 194 170 144 115 88 128 128 128 128 0 0 0 0 0 0 0 0 0 0 0 0 0 0
0 0 0 0 0 0 0 0 0 0 0 0 0 128 128 128 128 26 26 28 32 36 43 50 59 69 80 92 105 118 132 145 159 172 184 196 206 215 222 226 229 229 227 223 216 207 195 182 167 151 134 116 99 83 67 54 42 34 28 26 27 31 40 51 65 82 101 121 142 162 181 197 211 222 228 229 226 219 206 190 171 132 127 103 81 61 45 33 27 26 31 42 59 79 103 129 154 179 200 216 226 229 226 215 198 175 149 121 93 68 47 128 128 128 128 0 0 0 0 0 0 0 0 0 0 0 0 0
0 0 0 0 0 0 0 0 0 0 0 0 128 128 128 128 26 28 31 35 41 48 57 66 77 88 100 113 126 140 153 166 179 191 201 210 218 224 228 229 229 226 220 213 203 191 177 162 146 129 112 95 79 64 51 40 32 27 26 27 32 41 53 67 84 103 123 143 163 182 198 212 222 228 229 226 219 206 190 171 150 127 123 82 62 46 34 27 26 30 41 57 77 100 125 151 175 197 213 225 229 227 218 202 180 155 127 99 73 51 35 27 128 128 128 128 0 0 0 0 0 0 0 0 0 0 0 0
0 0 0 0 0 0 0 0 0 0 0 128 128 128 128 28 31 35 40 47 55 64 74 85 96 109 122 135 148 161 174 185 196 206 214 221 226 229 229 228 224 218 209 199 187 173 157 141 124 107 91 75 61 48 38 31 27 26 28 33 42 55 69 86 105 125 145 165 183 199 212 222 228 229 226 219 207 191 172 150 128 123 119 63 47 35 27 26 30 39 54 74 97 122 147 172 194 211 223 229 228 220 205 185 160 133 105 78 56 38 28 26 32 128 128 128 128 0 0 0 0 0 0 0 0 0 0 0
0 0 0 0 0 0 0 0 0 0 0 128 128 128 30 34 39 46 53 62 71 82 93 105 117 130 143 156 168 180 192 202 211 218 224 228 229 229 227 222 215 206 195 182 168 152 136 119 103 87 71 58 46 37 30 26 26 28 35 44 56 71 88 107 127 147 166 184 200 213 222 228 229 226 219 207 191 172 151 129 106 119 116 48 35 28 26 29 38 53 71 94 118 144 168 190 209 222 229 229 222 208 189 165 138 111 84 60 42 30 26 29 41 60 128 128 128 0 0 0 0 0 0 0 0 0 0 0
0 0 0 0 0 0 0 0 0 0 128 128 128 128 39 45 52 60 69 79 90 102 114 126 139 151 164 176 187 197 207 215 221 226 229 229 228 225 219 212 202 190 177 163 147 131 115 98 83 68 55 44 35 29 26 26 29 36 46 58 73 90 109 129 148 167 185 201 213 223 228 229 226 219 207 191 173 152 130 107 86 116 113 36 28 26 28 37 51 69 91 115 140 165 187 206 220 228 229 224 211 193 170 144 117 90 65 46 32 26 28 38 55 78 128 128 128 128 0 0 0 0 0 0 0 0 0 0
0 0 0 0 0 0 0 0 0 128 128 128 128 44 51 59 67 77 88 99 110 122 135 147 159 171 183 193 203 211 218 224 227 229 229 227 223 216 208 198 186 172 158 142 126 110 94 79 65 52 42 33 28 26 26 30 37 47 60 75 92 111 130 150 169 186 201 214 223 228 229 226 219 207 192 173 153 131 108 87 67 113 111 29 26 28 36 49 66 88 111 136 161 184 203 218 227 229 225 214 197 175 150 123 96 71 50 35 27 26 34 50 72 98 128 128 128 128 128 0 0 0 0 0 0 0 0 0
0 0 0 0 0 0 0 0 0 128 128 128 50 58 66 75 86 96 108 119 131 143 155 167 178 189 199 208 215 221 226 229 229 228 225 220 213 204 193 181 167 153 137 121 105 90 75 61 49 40 32 27 26 27 31 38 49 62 77 94 113 132 151 170 187 202 214 223 228 229 226 219 207 192 174 154 132 110 88 68 51 111 109 26 27 35 47 64 85 108 133 157 180 200 216 226 229 227 217 201 180 156 129 102 76 54 38 28 26 32 45 65 91 120 149 177 128 128 128 0 0 0 0 0 0 0 0 0
0 0 0 0 0 0 0 0 128 128 128 128 65 74 84 94 105 116 128 140 152 163 175 185 195 204 212 219 224 228 229 229 227 223 217 210 200 189 176 162 147 132 116 101 85 71 58 47 38 31 27 26 27 32 40 51 64 79 96 115 134 153 171 188 203 215 223 228 229 226 219 207 193 175 154 133 111 89 70 52 39 109 108 27 33 45 62 82 105 129 154 177 197 213 224 229 228 219 205 185 161 135 108 82 59 41 30 26 29 41 59 83 111 141 169 194 128 128 128 128 0 0 0 0 0 0 0 0
0 0 0 0 0 0 0 0 128 128 128 73 83 93 103 114 126 137 149 160 171 182 192 201 209 216 222 226 229 229 229 226 221 214 206 196 184 171 157 142 127 111 96 81 67 55 44 36 30 26 26 28 33 41 52 66 81 98 117 136 154 172 189 203 215 224 228 229 226 219 208 193 175 155 134 112 91 71 54 40 30 108 109 32 43 59 79 101 125 150 173 194 211 223 229 228 221 208 190 167 141 114 87 64 45 32 26 28 37 54 76 103 132 161 188 209 223 128 128 128 0 0 0 0 0 0 0 0
0 0 0 0 0 0 0 128 128 128 128 92 102 112 123 135 146 157 168 178 189 198 206 214 220 224 228 229 229 227 224 218 211 202 191 179 166 152 137 122 107 92 77 64 52 42 34 29 26 26 29 34 43 54 68 83 100 119 137 156 174 190 204 216 224 229 229 226 219 208 193 176 156 135 113 92 72 55 41 31 26 109 109 42 57 76 98 122 146 170 191 208 221 228 229 223 211 194 172 147 120 93 69 49 34 27 26 34 49 70 95 124 153 180 203 220 228 128 128 128 128 0 0 0 0 0 0 0
0 0 0 0 0 0 0 128 128 128 101 111 122 133 143 154 165 176 186 195 203 211 217 223 226 229 229 229 226 221 215 207 198 187 174 161 147 132 117 102 87 73 61 49 40 33 28 26 26 29 36 44 56 70 85 102 120 139 157 175 191 205 216 224 229 229 226 219 208 194 176 157 136 114 93 74 56 42 32 26 26 109 111 55 73 95 118 142 166 187 206 219 227 229 225 214 198 177 152 126 100 75 54 37 28 26 31 44 63 88 116 145 173 197 215 227 229 223 128 128 128 0 0 0 0 0 0 0
0 0 0 0 0 0 128 128 128 128 120 131 142 152 163 173 183 192 201 208 215 221 225 228 229 229 227 224 219 212 203 193 182 169 156 142 127 112 97 83 70 57 47 38 31 27 26 27 30 37 46 58 72 87 104 122 141 159 176 192 205 216 224 229 229 226 219 208 194 177 158 137 116 95 75 57 43 33 27 26 30 111 113 70 91 114 139 162 184 203 217 226 229 226 217 202 182 158 132 106 80 58 41 30 26 29 40 57 80 107 136 164 190 210 224 229 226 214 128 128 128 128 0 0 0 0 0 0
0 0 0 0 0 0 128 128 128 130 140 150 161 171 181 190 198 206 213 219 224 227 229 229 228 226 221 215 208 199 189 177 164 150 136 122 107 93 79 66 54 44 36 30 27 26 27 31 38 48 60 74 89 106 124 142 160 177 193 206 217 224 229 229 226 219 208 194 177 158 138 117 96 76 59 44 34 27 26 29 37 113 116 88 111 135 158 180 200 215 225 229 228 220 206 187 164 138 112 86 64 45 32 26 27 36 52 73 99 128 156 183 205 221 229 228 219 201 177 128 128 128 0 0 0 0 0 0
0 0 0 0 0 128 128 128 128 149 159 169 179 188 196 204 211 217 222 226 228 229 229 227 224 219 212 204 194 184 172 159 145 131 117 102 88 75 63 51 42 35 29 26 26 28 32 40 49 62 76 91 108 126 144 162 178 193 206 217 225 229 229 226 219 209 195 178 159 139 118 97 78 60 45 34 28 26 28 36 49 116 120 107 131 154 177 196 212 223 229 228 222 209 191 169 145 118 93 69 49 35 27 26 33 47 67 91 119 148 175 198 216 227 229 223 208 186 159 128 128 128 128 0 0 0 0 0
0 0 0 0 0 128 128 128 158 168 177 186 194 202 209 215 221 225 228 229 229 228 225 221 215 208 200 190 179 166 153 140 126 112 97 84 71 59 49 40 33 28 26 26 28 34 41 51 63 78 93 110 128 146 163 179 194 207 217 225 229 229 226 219 209 195 179 160 140 119 99 79 61 47 35 28 26 28 35 47 62 119 123 127 150 173 193 210 222 228 229 224 212 196 175 151 125 99 75 54 38 28 26 30 42 60 84 111 139 167 192 211 224 229 226 214 194 169 139 109 128 128 128 0 0 0 0 0
0 0 0 0 128 128 128 128 176 184 193 200 208 214 219 224 227 229 229 229 227 223 218 212 204 195 185 173 161 148 134 120 107 93 80 67 56 46 38 32 27 26 26 29 35 43 53 65 80 95 112 130 147 164 180 195 208 218 225 229 229 226 219 209 195 179 161 141 121 100 81 63 48 36 29 26 27 34 45 60 79 122 127 146 169 190 207 220 227 229 225 215 200 180 157 131 105 81 59 42 30 26 28 38 54 76 102 130 158 184 206 221 229 228 219 202 178 150 119 90 128 128 128 128 0 0 0 0
0 0 0 0 128 128 128 183 192 199 206 212 218 222 226 228 229 229 228 225 221 215 208 200 190 180 168 156 143 129 115 102 88 76 64 53 44 36 30 27 26 27 30 36 44 55 67 82 97 114 131 149 166 181 196 208 218 225 229 229 226 219 209 196 180 162 142 122 101 82 64 49 37 29 26 27 33 43 57 76 97 126 130 165 186 204 218 226 229 227 218 204 185 162 137 112 87 64 46 33 26 27 34 49 69 94 122 150 176 199 217 227 229 223 209 187 160 130 100 72 49 128 128 128 0 0 0 0
0 0 0 0 128 128 128 198 205 211 217 221 225 228 229 229 229 226 223 218 212 204 195 185 174 163 150 137 124 110 97 84 72 60 50 41 34 29 26 26 27 31 37 46 57 69 84 99 116 133 150 167 182 197 209 218 225 229 229 226 219 209 196 181 163 143 123 103 83 66 50 38 30 26 26 32 41 55 73 93 115 130 134 182 201 215 225 229 228 221 208 190 168 144 118 93 70 50 36 27 26 31 44 63 86 113 141 168 192 212 225 229 226 214 195 170 141 111 82 57 38 128 128 128 0 0 0 0
0 0 0 128 128 128 128 210 216 220 224 227 229 229 229 227 224 220 214 208 200 190 180 169 157 145 132 118 105 92 80 68 57 47 39 33 28 26 26 28 32 39 48 59 71 86 101 118 135 152 168 184 197 209 219 225 229 229 226 219 210 197 181 164 144 124 104 85 67 52 39 31 26 26 31 40 53 70 90 111 134 133 137 197 213 223 229 229 223 211 195 174 150 125 99 76 55 39 29 26 29 39 56 78 104 132 160 185 206 221 229 228 219 203 180 152 122 92 66 44 30 128 128 128 128 0 0 0
0 0 0 128 128 128 215 220 223 226 228 229 229 228 225 222 217 211 203 195 185 175 164 152 139 126 113 100 87 75 64 54 45 37 31 28 26 26 28 33 40 49 61 73 88 103 120 137 153 169 185 198 210 219 226 229 229 226 220 210 197 182 164 145 126 106 87 69 53 41 31 26 26 30 38 51 67 86 108 130 153 136 140 210 221 228 229 225 214 199 179 156 131 106 82 60 43 31 26 27 36 51 71 96 123 151 177 200 217 227 229 223 210 189 163 133 103 75 52 35 26 27 128 128 128 0 0 0
0 0 0 128 128 128 223 226 228 229 229 228 226 223 219 213 207 199 190 180 169 158 146 133 121 108 95 83 71 61 51 42 35 30 27 26 26 29 34 42 51 63 75 90 105 122 138 155 171 185 199 210 219 226 229 229 226 220 210 198 183 165 147 127 107 88 70 55 42 32 27 26 29 37 48 64 83 104 126 149 171 139 142 219 227 229 226 217 203 184 162 138 113 88 66 47 34 27 26 32 45 64 88 114 142 169 193 212 224 229 226 215 197 173 144 114 85 60 40 28 26 32 128 128 128 0 0 0
0 0 128 128 128 128 228 229 229 229 227 224 221 216 209 202 194 185 175 164 152 140 128 115 103 91 79 67 57 48 40 34 29 26 26 27 30 36 43 53 64 78 92 107 124 140 156 172 186 200 211 220 226 229 229 226 220 210 198 183 166 148 128 109 90 72 56 43 33 27 26 28 35 46 61 79 100 122 145 166 187 142 144 226 229 227 220 207 189 168 144 119 95 72 52 37 28 26 30 41 58 80 105 133 160 185 206 221 229 228 220 204 182 155 126 96 69 47 32 26 29 41 128 128 128 128 0 0
0 0 128 128 128 229 229 229 228 225 222 217 212 205 198 189 179 169 158 147 135 122 110 98 86 74 64 54 45 38 32 28 26 26 27 31 37 45 55 66 80 94 109 125 142 158 173 187 200 211 220 226 229 229 226 220 211 198 184 167 149 130 110 91 73 58 44 34 28 26 28 34 44 59 76 96 118 140 162 183 200 144 146 229 228 222 211 194 174 151 126 101 78 57 41 30 26 28 37 52 72 97 124 151 177 199 216 227 229 224 211 191 166 137 107 79 55 37 27 26 35 52 76 128 128 128 0 0
0 0 128 128 128 229 228 226 223 219 214 208 201 193 184 174 164 152 141 129 117 105 93 81 70 60 51 43 36 31 27 26 26 28 32 39 47 57 69 82 96 111 127 143 159 174 188 201 212 220 226 229 229 226 220 211 199 185 168 150 131 112 93 75 59 46 35 28 26 27 33 42 56 73 93 114 136 158 179 197 212 145 146 229 224 214 199 180 157 133 108 84 63 45 33 26 26 33 46 65 88 115 142 168 192 211 224 229 227 217 199 176 148 119 90 64 43 30 26 30 44 65 93 128 128 128 0 0
0 0 128 128 128 227 224 220 215 210 203 196 187 178 168 158 147 135 123 112 100 88 77 66 57 48 40 34 30 27 26 26 29 34 40 49 59 71 84 98 113 129 145 160 175 189 202 212 220 226 229 229 226 220 211 199 185 169 151 132 113 94 77 61 47 36 29 26 27 32 41 54 70 89 110 132 154 175 193 209 221 146 147 226 217 203 185 163 140 115 91 69 50 36 28 26 30 41 58 80 106 133 159 184 205 220 228 229 221 207 185 159 130 101 74 51 34 26 27 37 55 81 111 128 128 128 0 0
0 128 128 128 128 221 217 212 205 198 191 182 173 162 152 141 129 118 106 95 83 73 63 53 45 38 33 29 26 26 27 30 35 42 50 61 73 86 100 115 131 146 162 176 190 202 212 221 226 229 229 226 220 211 200 186 170 152 134 115 96 78 62 48 37 30 26 26 30 39 51 67 85 106 127 149 170 189 206 218 226 147 146 220 207 190 169 146 122 97 75 55 40 29 26 28 37 52 73 97 123 150 176 198 215 226 229 225 213 194 170 142 112 84 59 40 29 26 32 47 69 97 128 128 128 128 128 0
0 128 128 128 218 213 207 201 193 185 176 167 157 146 135 124 112 101 90 79 69 59 50 43 36 31 28 26 26 27 31 36 43 52 63 75 88 102 117 132 148 163 177 191 203 213 221 226 229 229 226 220 212 200 187 171 154 135 116 98 80 128 128 128 128 128 128 30 37 49 64 82 102 123 145 166 186 202 216 225 229 146 145 211 195 175 153 129 104 81 61 44 32 26 27 34 47 65 88 114 141 167 191 210 223 229 228 218 202 180 153 124 95 69 47 32 26 28 39 59 85 115 146 176 128 128 128 0
0 128 128 128 209 203 196 188 180 171 161 151 140 129 118 107 96 85 75 65 56 47 40 34 30 27 26 26 28 32 38 45 54 65 77 90 104 119 134 149 164 179 192 203 213 221 226 229 229 226 221 212 201 187 172 155 137 118 128 128 128 128 128 128 128 128 128 128 128 128 78 98 119 140 162 181 199 213 223 229 229 146 144 200 181 159 136 111 88 66 48 35 27 26 31 42 58 80 105 131 158 183 203 219 228 229 223 209 189 164 136 107 79 55 38 27 26 34 50 73 101 132 163 191 128 128 128 0
0 128 128 128 198 191 183 174 165 155 145 134 123 112 102 91 80 70 61 52 45 38 33 29 26 26 26 29 33 39 47 56 67 79 92 106 121 136 151 166 180 192 204 214 221 226 229 229 226 221 212 201 188 173 156 138 120 128 128 128 128 128 128 128 128 128 128 128 128 128 128 114 136 157 177 195 210 221 228 229 226 144 142 187 166 143 119 95 73 54 39 29 26 28 37 52 72 96 122 149 174 196 214 225 229 226 215 198 174 147 118 90 64 44 31 26 29 42 62 88 118 150 179 203 128 128 128 0
0 128 128 128 185 177 168 159 149 139 128 118 107 96 86 76 66 57 49 42 36 31 28 26 26 27 30 34 41 48 58 69 81 94 108 123 138 152 167 181 193 204 214 221 227 229 229 226 221 213 202 189 174 157 139 128 128 128 128 128 128 128 128 128 128 128 128 128 128 128 128 128 128 173 191 207 219 227 229 227 220 143 140 172 150 126 102 79 59 43 32 26 27 34 46 65 87 113 139 165 189 208 222 229 228 220 205 184 159 130 101 75 52 35 27 27 35 52 76 105 136 166 193 214 128 128 128 0
0 128 128 128 171 162 152 143 133 122 112 101 91 81 72 62 54 46 40 34 30 27 26 26 27 31 36 42 50 60 71 83 96 110 124 139 154 168 181 194 205 214 222 227 229 229 226 221 213 202 190 175 158 141 128 128 128 128 128 128 128 128 128 128 128 128 128 128 128 128 128 128 128 128 203 216 225 229 228 223 212 140 137 156 133 109 86 65 48 35 27 26 31 41 58 79 103 129 156 180 201 217 227 229 224 212 193 169 142 113 85 61 42 29 26 30 44 65 91 122 152 181 205 222 128 128 128 0
128 128 128 131 156 146 137 127 116 106 96 86 77 67 59 51 44 38 33 29 27 26 26 28 32 37 44 52 62 73 85 98 112 126 141 155 169 182 195 205 215 222 227 229 229 227 221 213 203 190 176 160 142 125 128 128 128 128 128 128 128 128 128 128 128 128 128 128 128 128 128 128 128 128 213 223 229 229 225 215 202 138 134 140 116 93 71 53 38 29 26 28 37 51 71 94 120 146 171 194 212 224 229 227 218 202 180 154 125 97 71 49 34 26 27 37 55 79 108 138 168 195 215 227 229 128 128 128
128 128 128 149 140 130 121 111 101 91 81 72 63 55 48 41 36 31 28 26 26 26 29 33 38 46 54 64 75 87 100 114 128 142 157 170 183 195 206 215 222 227 229 229 227 221 214 203 191 177 161 144 126 128 128 128 128 128 128 128 128 128 128 128 128 128 128 128 128 128 128 128 128 128 128 228 229 226 218 206 189 135 131 124 100 78 58 43 31 26 27 33 46 63 85 110 136 162 186 205 220 228 229 223 209 189 165 137 109 81 58 40 28 26 31 46 67 94 124 155 183 206 222 229 226 128 128 128
128 128 128 134 124 115 105 95 86 77 68 60 52 45 39 34 30 27 26 26 27 30 34 40 47 56 66 77 89 102 116 130 144 158 171 184 196 206 215 222 227 229 229 227 222 214 204 192 178 162 145 128 128 128 128 128 128 128 128 128 128 128 128 128 128 128 128 128 128 128 128 128 128 128 128 128 228 221 210 195 176 132 128 107 85 64 47 35 27 26 30 41 56 77 101 126 152 177 198 215 226 229 226 215 198 176 149 121 93 67 47 32 26 28 38 56 81 110 141 170 196 216 227 229 221 128 128 128
128 128 128 118 109 99 90 81 72 64 56 49 42 37 32 29 27 26 26 28 31 36 42 49 58 68 79 91 104 118 132 145 159 173 185 197 207 215 222 227 229 229 227 222 214 205 193 179 163 147 130 112 128 128 128 128 128 128 128 128 128 128 128 128 128 128 128 128 128 128 128 128 128 128 128 128 224 214 200 182 161 130 125 92 71 53 38 29 26 28 36 50 69 91 117 142 168 190 209 222 229 228 221 206 186 161 133 105 78 55 38 28 26 32 47 69 96 126 157 184 207 223 229 226 213 128 128 128
128 128 128 103 94 85 76 68 60 52 46 40 35 31 28 26 26 26 28 32 37 43 51 60 70 81 93 106 119 133 147 161 174 186 197 207 216 222 227 229 229 227 222 215 205 193 180 165 148 131 114 97 128 128 128 128 128 128 128 128 128 128 128 128 128 128 128 128 128 128 128 128 128 128 128 128 217 204 187 168 146 127 122 78 58 43 32 26 26 33 44 61 83 107 132 158 182 202 218 227 229 225 213 195 172 145 117 90 65 45 31 26 28 39 58 83 112 142 172 197 216 227 229 221 203 128 128 128
128 128 128 89 80 72 64 56 49 43 38 33 30 27 26 26 27 29 33 38 45 53 62 72 83 95 108 121 135 148 162 175 187 198 208 216 222 227 229 229 227 222 215 206 194 181 166 150 133 116 99 128 128 128 128 128 128 128 128 128 128 128 128 128 128 128 128 128 128 128 128 128 128 128 128 128 128 193 174 153 130 124 119 65 48 35 27 26 30 39 54 74 97 122 148 173 194 212 224 229 228 219 203 182 157 130 102 75 53 37 27 26 33 48 71 98 128 158 185 208 223 229 226 213 192 128 128 128
128 128 128 75 67 60 53 46 40 36 31 28 26 26 26 27 30 34 40 47 55 64 74 85 97 110 123 136 150 163 176 188 198 208 216 222 227 229 229 227 222 215 206 195 182 167 152 135 118 101 85 128 128 128 128 128 128 128 128 128 128 128 128 128 128 128 128 128 128 128 128 128 128 128 128 128 128 180 160 138 115 121 117 53 39 30 26 27 35 48 66 88 112 138 163 186 205 220 228 229 223 211 192 169 142 114 87 63 43 31 26 29 40 59 84 113 143 172 198 217 227 229 221 204 179 128 128 128
128 128 128 63 56 49 43 38 34 30 28 26 26 26 28 31 36 42 49 57 66 76 87 99 112 125 138 151 164 177 188 199 208 216 223 227 229 229 227 223 216 207 196 183 169 153 137 120 103 87 71 128 128 128 128 128 128 128 128 128 128 128 128 128 128 128 128 128 128 128 128 128 128 128 128 128 128 167 145 122 100 118 115 43 32 26 26 32 43 59 79 103 128 153 177 198 214 225 229 227 217 201 180 154 127 99 73 51 36 27 26 34 49 72 99 128 158 186 208 223 229 226 214 193 165 128 128 128
128 128 128 52 46 41 36 32 29 27 26 26 27 29 33 37 43 50 59 68 78 89 101 114 127 140 153 165 178 189 200 209 217 223 227 229 229 227 223 216 207 197 184 170 155 138 122 105 89 73 59 128 128 128 128 128 128 128 128 128 128 128 128 128 128 128 128 128 128 128 128 128 128 128 128 128 128 152 130 107 85 116 113 36 28 26 29 38 52 71 93 117 143 167 190 208 221 228 229 222 209 190 166 139 111 85 61 42 30 26 29 41 60 85 114 144 173 198 216 227 229 221 204 180 150 128 128 128
128 128 128 43 38 34 31 28 26 26 26 27 30 34 39 45 52 61 70 80 91 103 116 128 141 154 166 178 190 200 209 217 223 227 229 229 227 223 217 208 198 185 171 156 140 124 107 91 76 62 49 128 128 128 128 128 128 128 128 128 128 128 128 128 128 128 128 128 128 128 128 128 128 128 128 128 128 138 115 93 72 114 111 30 26 27 34 46 63 84 107 132 157 181 201 216 226 229 226 215 199 177 152 124 97 71 50 35 27 26 34 50 72 99 129 158 186 208 223 229 226 214 193 166 135 128 128 128
128 128 128 36 32 29 27 26 26 26 28 31 35 40 47 54 63 72 82 94 105 117 130 143 155 168 179 190 200 209 217 223 227 229 229 227 223 217 209 198 186 173 158 142 126 109 93 78 64 51 41 128 128 128 128 128 128 128 128 128 128 128 128 128 128 128 128 128 128 128 128 128 128 128 128 128 128 123 101 79 60 112 110 27 26 30 40 55 75 97 122 147 171 193 210 223 229 228 221 207 187 164 137 109 83 60 41 30 26 29 41 61 85 114 144 172 197 216 227 229 222 205 181 152 120 128 128 128
128 128 128 31 28 26 26 26 27 29 32 37 42 49 56 65 74 85 96 107 119 132 144 157 169 180 191 201 210 217 223 227 229 229 227 223 217 209 199 187 174 160 144 128 112 95 80 66 53 42 34 28 128 128 128 128 128 128 128 128 128 128 128 128 128 128 128 128 128 128 128 128 128 128 128 128 131 109 87 67 50 111 109 26 28 36 49 66 88 112 137 161 184 203 218 227 229 225 214 197 175 149 122 95 70 49 34 26 27 35 50 72 99 129 158 185 207 223 229 227 215 195 168 138 106 128 128 128
128 128 128 27 26 26 26 27 30 34 38 44 50 58 67 76 87 98 109 121 133 146 158 170 181 192 201 210 217 223 227 229 229 228 224 218 210 200 189 175 161 146 130 114 98 82 68 55 44 35 29 26 128 128 128 128 128 128 128 128 128 128 128 128 128 128 128 128 128 128 128 128 128 128 128 128 117 95 74 56 42 109 108 26 32 43 59 79 101 126 151 175 195 212 224 229 228 220 206 186 162 135 108 82 59 41 29 26 30 42 60 85 113 143 172 197 216 227 229 222 207 183 154 123 92 128 128 128
128 128 128 26 26 26 28 31 35 40 46 52 60 69 78 89 100 111 123 135 147 159 171 182 192 202 210 217 223 227 229 229 228 224 218 211 201 190 177 163 148 132 116 100 85 70 57 46 37 30 26 26 128 128 128 128 128 128 128 128 128 128 128 128 128 128 128 128 128 128 128 128 128 128 128 128 103 82 63 47 35 109 108 29 38 52 70 91 115 140 164 187 205 219 228 229 224 213 196 174 148 121 94 69 49 34 26 27 35 50 72 99 128 157 184 206 222 229 227 216 197 171 140 109 78 128 128 128
128 128 128 26 27 29 32 36 41 47 54 62 71 80 91 101 113 124 136 148 160 172 183 193 202 210 217 223 227 229 229 228 224 219 211 202 191 178 164 150 134 118 102 87 73 59 48 38 31 27 26 27 32 128 128 128 128 128 128 128 128 128 128 128 128 128 128 128 128 128 128 128 128 128 128 111 90 70 53 39 30 108 109 33 45 62 82 105 129 154 177 198 214 225 229 228 219 204 185 161 134 107 81 58 41 29 26 30 41 60 84 112 142 170 195 215 226 229 223 208 186 157 126 95 66 128 128 128
128 128 128 28 30 34 38 43 49 56 64 73 82 93 103 115 126 138 150 161 173 183 193 203 211 218 223 227 229 229 228 224 219 212 203 192 180 166 151 136 120 103 88 73 60 48 39 32 27 26 26 30 37 47 128 128 128 128 128 128 128 128 128 128 128 128 128 128 128 128 128 128 128 128 119 98 77 59 44 33 27 108 109 40 54 73 95 119 143 167 189 207 220 228 229 224 212 195 173 147 120 93 69 49 34 26 26 34 50 71 97 126 156 183 205 221 229 228 217 199 173 144 112 82 56 128 128 128
0 128 128 128 35 39 45 51 58 66 75 85 95 105 116 128 139 151 162 173 184 194 203 211 218 223 227 229 229 228 225 219 212 204 193 181 167 152 136 119 102 86 71 58 47 38 31 27 26 27 30 36 45 56 128 128 128 128 128 128 128 128 128 128 128 128 128 128 128 128 128 128 128 128 106 85 66 49 37 29 26 109 110 47 64 85 108 132 157 179 199 215 225 229 227 219 204 184 160 133 106 81 58 41 29 26 29 41 59 83 111 140 169 194 213 226 229 224 210 188 161 130 99 70 128 128 128 0
0 128 128 128 41 47 53 60 68 77 87 97 107 118 129 141 152 163 174 185 194 203 211 218 223 227 229 229 228 225 220 213 204 194 182 168 152 134 117 99 82 67 54 43 35 29 26 26 27 31 38 46 56 68 82 128 128 128 128 128 128 128 128 128 128 128 128 128 128 128 128 128 128 114 93 73 56 42 32 26 26 109 111 56 75 97 121 146 169 190 208 221 228 229 223 212 194 172 147 120 93 69 49 34 27 26 34 49 70 96 124 153 181 203 220 229 228 219 201 177 148 116 86 59 128 128 128 0
0 128 128 128 48 55 62 70 79 89 99 109 120 131 142 153 164 175 185 195 204 211 218 223 227 229 229 228 225 220 214 205 195 183 168 151 133 114 95 78 63 50 39 32 27 26 26 29 35 42 50 60 72 84 98 114 130 128 128 128 128 128 128 128 128 128 128 128 128 128 128 144 123 101 81 62 47 35 28 26 28 110 113 66 87 110 134 158 181 200 216 226 229 227 218 203 183 160 133 107 81 59 41 30 26 29 40 58 81 109 138 166 192 212 225 229 225 212 191 165 134 103 74 50 128 128 128 0
0 128 128 128 57 64 73 81 91 101 111 122 133 144 155 165 176 186 195 204 211 218 223 227 229 229 228 225 221 214 206 196 183 167 150 131 111 92 74 58 45 36 29 26 26 28 33 40 48 58 68 80 92 104 118 132 147 162 128 128 128 128 128 128 128 128 128 128 128 128 153 132 110 89 70 53 40 30 26 26 32 112 115 77 99 123 147 171 192 209 221 228 229 223 211 194 172 147 120 94 70 50 35 27 26 33 47 68 94 122 151 178 201 218 228 229 221 204 181 152 121 90 63 42 128 128 128 0
0 128 128 128 66 75 83 93 102 113 123 134 145 156 166 177 186 196 204 212 218 223 227 229 229 228 226 221 215 207 197 184 168 149 129 109 89 70 54 41 32 27 26 27 32 39 47 57 68 79 91 103 115 127 140 152 165 178 190 203 214 128 128 128 128 128 128 197 180 161 140 119 98 78 60 45 34 27 26 29 38 113 116 89 112 136 160 182 201 216 226 229 227 218 203 184 160 134 107 82 60 42 30 26 28 39 56 79 106 135 163 189 210 224 229 226 214 195 169 139 108 78 53 35 128 128 128 0
0 128 128 128 128 85 95 104 115 125 136 146 157 167 177 187 196 204 212 218 223 227 229 229 229 226 222 216 208 198 185 168 149 129 107 86 67 51 38 30 26 26 30 37 46 57 68 81 93 106 118 129 141 151 162 172 183 193 203 212 220 227 229 228 223 215 202 187 169 149 128 106 86 67 51 38 30 26 27 33 44 115 118 101 125 149 172 192 209 222 228 229 223 212 194 173 148 121 95 71 51 36 27 26 32 46 66 91 119 148 175 199 217 227 229 222 207 185 157 126 95 67 45 128 128 128 128 0
0 0 128 128 128 97 106 116 127 137 147 158 168 178 188 196 205 212 218 223 226 229 229 229 226 222 216 209 199 186 170 151 129 107 85 65 48 36 28 26 27 33 42 54 67 81 95 109 122 134 146 156 166 175 184 192 199 207 214 220 225 229 229 226 218 208 193 176 157 136 115 94 75 57 43 33 27 26 30 39 52 117 121 113 137 161 183 201 216 226 229 227 218 204 184 161 135 109 83 61 43 31 26 28 38 54 76 103 131 160 186 207 222 229 227 217 199 174 144 113 84 58 38 128 128 128 0 0
0 0 128 128 128 108 118 128 138 149 159 169 179 188 197 205 212 218 223 226 229 229 229 226 223 217 210 201 188 172 153 131 108 85 64 47 35 27 26 29 37 48 62 78 94 110 125 139 151 163 173 182 189 196 203 208 214 218 223 226 229 229 228 222 212 199 183 165 145 124 103 83 65 49 37 29 26 27 34 45 61 119 123 126 149 172 193 209 222 228 229 224 212 195 174 149 123 97 73 52 37 28 26 31 44 63 88 115 144 171 196 214 226 229 224 210 189 162 132 101 73 49 33 128 128 128 0 0
0 0 128 128 128 120 130 140 150 160 170 179 189 197 205 212 218 223 226 229 229 229 227 223 218 211 202 190 175 156 134 110 87 65 47 34 27 26 31 40 54 70 88 106 124 140 155 168 179 188 196 203 209 213 217 221 224 226 228 229 229 228 224 217 205 190 173 154 133 112 92 72 56 42 32 27 26 30 39 53 70 121 125 138 161 183 201 216 226 229 227 219 205 185 162 137 111 85 63 44 32 26 27 36 52 73 99 127 156 182 204 220 229 228 219 202 179 150 120 89 63 42 29 128 128 128 0 0
0 0 128 128 128 128 141 151 161 171 180 189 197 205 212 218 223 226 229 229 229 227 223 218 212 204 193 178 160 138 114 90 67 48 34 27 26 32 43 58 77 97 117 136 153 169 182 193 202 209 214 219 222 224 226 228 229 229 229 229 227 224 218 210 197 181 162 142 121 101 81 63 48 36 28 26 27 34 46 61 81 123 127 149 172 192 209 221 228 229 224 213 196 175 151 125 99 75 54 38 28 26 30 42 60 84 111 139 167 192 212 225 229 226 213 194 168 138 108 78 54 36 128 128 128 128 0 0
0 0 0 128 128 128 152 162 171 181 189 198 205 212 218 222 226 228 229 229 227 224 219 213 205 195 182 164 143 120 95 71 51 36 27 26 32 44 61 81 103 125 146 164 180 193 204 212 218 223 226 228 229 229 229 229 229 228 227 225 222 217 211 201 188 170 151 131 110 89 71 54 41 31 26 26 30 40 53 71 91 125 129 161 182 201 216 225 229 227 219 206 187 164 139 113 88 65 46 33 26 27 34 49 70 95 123 151 178 201 218 228 229 222 206 184 157 126 96 68 46 31 128 128 128 0 0 0
0 0 0 128 128 128 163 172 181 190 198 205 212 218 222 226 228 229 229 227 224 220 213 206 197 185 169 149 126 101 77 55 38 28 26 31 43 61 83 107 130 153 172 189 202 212 220 224 227 229 229 229 229 228 227 225 224 222 220 217 213 208 201 191 178 160 140 119 99 79 62 47 35 28 26 28 35 46 62 81 102 127 132 171 192 209 221 228 229 224 214 198 177 153 128 102 77 56 40 29 26 29 40 57 80 106 134 162 188 208 223 229 227 217 199 174 145 115 85 59 39 28 128 128 128 0 0 0
0 0 0 128 128 128 128 182 190 198 205 212 218 222 226 228 229 229 228 225 220 214 207 198 188 174 156 134 109 84 61 42 30 26 29 41 59 82 107 133 156 177 195 208 218 224 228 229 229 228 227 225 223 220 218 217 215 212 210 207 202 197 190 180 166 149 128 108 88 69 53 40 31 26 26 31 40 53 71 91 114 129 134 181 200 215 225 229 228 220 207 189 167 142 116 91 68 48 34 27 26 33 46 66 90 118 146 173 197 215 226 229 224 211 190 163 134 103 75 51 34 128 128 128 128 0 0 0
0 0 0 0 128 128 128 190 198 205 212 217 222 226 228 229 229 228 225 221 215 208 200 190 178 162 142 118 93 69 48 33 26 27 38 55 78 104 131 157 179 198 212 221 227 229 229 228 225 221 218 215 211 209 206 204 202 199 197 194 190 184 177 167 154 137 117 97 78 61 46 35 28 26 28 35 46 61 80 102 125 131 136 191 208 220 228 229 225 215 200 180 156 131 105 81 59 42 30 26 28 37 54 75 101 129 157 183 205 220 228 228 220 203 180 153 122 92 65 44 30 128 128 128 0 0 0 0
0 0 0 0 128 128 128 198 205 212 217 222 226 228 229 229 228 225 221 216 209 201 192 181 168 149 127 103 78 56 38 28 26 33 49 72 98 127 154 178 198 213 223 228 229 228 225 220 215 210 205 201 197 194 191 189 187 184 182 179 175 170 163 154 141 126 107 87 69 53 40 31 26 26 30 40 53 70 90 113 136 133 137 199 214 224 229 228 221 209 191 170 146 120 94 71 51 36 28 26 31 43 62 85 112 140 167 192 211 224 229 226 215 196 171 142 111 82 57 38 27 128 128 128 0 0 0 0
0 0 0 0 128 128 128 128 212 217 222 225 228 229 229 228 226 222 217 210 203 194 183 172 156 137 114 89 65 45 31 26 29 42 63 89 118 147 174 195 212 223 228 229 227 222 216 209 202 195 189 184 180 177 174 172 170 168 166 164 160 156 149 140 129 114 96 77 60 46 35 28 26 28 34 46 61 79 101 123 146 135 139 206 219 227 229 226 217 202 183 160 135 109 84 62 44 32 26 27 35 50 70 95 123 151 177 200 217 227 229 223 208 187 160 131 100 72 49 33 128 128 128 128 0 0 0 0
0 0 0 0 0 128 128 128 217 222 225 228 229 229 228 226 223 218 211 204 195 185 175 162 145 124 101 77 55 37 27 26 35 53 78 107 137 166 190 209 221 228 229 227 221 213 204 195 187 179 173 167 163 160 157 155 154 152 151 149 146 141 135 127 117 103 86 68 53 40 31 26 26 30 39 52 69 89 111 134 157 137 141 213 223 229 229 223 211 194 173 149 124 99 75 54 39 29 26 29 40 57 80 106 134 161 186 207 222 229 228 218 201 178 150 120 90 64 43 30 128 128 128 0 0 0 0 0
0 0 0 0 0 128 128 128 128 225 228 229 229 229 227 223 219 213 205 197 187 177 165 152 134 112 89 66 46 31 26 29 43 65 93 124 154 181 203 218 227 229 227 221 212 202 191 181 172 163 157 151 147 143 141 139 138 137 136 134 132 128 122 115 105 92 77 60 46 35 28 26 27 34 45 60 78 99 121 144 167 139 142 218 226 229 227 218 205 186 164 139 114 89 66 47 34 27 26 33 46 65 89 116 144 171 195 213 225 229 225 213 194 168 139 109 80 56 37 128 128 128 128 0 0 0 0 0
0 0 0 0 0 0 128 128 128 227 229 229 229 227 224 219 214 207 199 189 179 168 156 142 123 101 78 56 39 28 26 34 52 77 107 138 168 193 212 224 229 228 222 213 202 190 178 167 157 148 141 136 131 128 126 125 124 123 122 121 119 115 110 103 94 82 68 53 40 31 26 26 30 38 51 68 87 109 132 154 176 140 143 222 228 229 224 213 197 177 154 129 103 79 58 41 30 26 28 37 53 74 99 126 154 180 202 219 228 229 222 207 185 159 129 99 71 49 33 128 128 128 0 0 0 0 0 0
0 0 0 0 0 0 128 128 128 128 229 229 227 224 220 215 208 200 191 182 171 159 147 132 113 91 69 49 34 26 28 40 60 88 119 151 180 203 219 228 229 225 217 205 192 179 166 154 144 135 128 122 118 115 113 112 111 111 110 109 107 104 99 92 84 73 60 47 36 28 26 27 33 44 58 76 96 119 142 164 184 142 144 225 229 228 220 207 190 168 144 119 94 71 51 36 28 26 31 42 60 83 109 137 164 189 209 223 229 227 218 200 177 149 119 89 63 42 128 128 128 128 0 0 0 0 0 0
0 0 0 0 0 0 0 128 128 128 229 228 225 221 216 209 202 193 184 173 162 150 137 122 103 82 61 43 30 26 31 45 69 98 130 162 189 210 223 229 228 221 210 197 183 169 155 143 132 124 117 111 107 104 102 101 100 100 99 98 97 94 89 83 75 65 53 41 32 27 26 29 37 50 66 85 106 129 151 173 192 143 145 228 229 225 216 201 182 159 134 109 85 63 45 32 26 27 34 48 68 92 119 147 173 196 214 226 229 225 212 193 168 139 109 80 56 37 128 128 128 0 0 0 0 0 0 0
0 0 0 0 0 0 0 128 128 128 128 225 222 217 211 204 195 186 176 165 153 141 128 113 94 74 54 38 28 26 34 51 76 107 139 170 196 215 226 229 226 217 205 190 175 160 146 134 123 115 108 102 98 95 94 92 92 91 91 90 88 85 81 75 67 57 47 36 29 26 27 32 42 56 74 94 116 138 160 181 199 144 146 229 228 222 210 194 173 150 124 99 76 56 40 29 26 29 38 55 76 101 129 156 182 203 219 228 229 222 207 185 158 129 99 72 49 128 128 128 128 0 0 0 0 0 0 0
0 0 0 0 0 0 0 0 128 128 128 222 218 212 205 197 188 178 168 156 144 132 119 104 86 67 49 34 26 27 37 56 83 114 147 176 201 218 228 229 224 214 200 185 169 154 140 127 117 108 101 96 92 89 87 86 85 84 83 82 81 78 73 68 60 51 41 32 27 26 29 36 48 63 82 103 125 148 169 189 206 145 146 229 227 218 204 186 164 140 115 90 68 49 35 27 26 31 44 62 85 111 138 165 190 209 223 229 227 217 200 177 149 119 90 64 43 128 128 128 0 0 0 0 0 0 0 0
0 0 0 0 0 0 0 0 128 128 128 128 213 207 199 191 181 171 159 147 135 123 110 96 79 61 44 32 26 28 40 61 88 120 152 181 204 220 228 229 223 212 197 181 165 149 135 123 112 103 96 91 87 84 82 81 80 79 78 77 75 72 67 61 54 46 37 30 26 26 31 41 54 71 90 112 134 157 178 196 212 145 146 229 224 214 198 178 156 131 106 82 61 43 32 26 27 35 49 69 93 120 148 174 197 215 226 229 225 213 193 168 140 110 81 57 128 128 128 128 0 0 0 0 0 0 0 0
0 0 0 0 0 0 0 0 0 128 128 128 208 201 193 184 173 162 151 139 126 114 101 88 72 56 41 30 26 30 43 64 92 124 155 184 206 222 229 228 222 210 196 179 163 147 133 120 110 101 94 88 84 81 79 77 76 75 74 72 70 67 62 56 49 41 33 27 26 28 35 46 61 78 99 121 143 165 185 203 216 146 147 228 221 208 191 170 147 122 97 74 54 39 29 26 29 39 55 77 102 129 157 182 203 219 228 229 222 207 186 159 130 101 73 50 128 128 128 0 0 0 0 0 0 0 0 0
0 0 0 0 0 0 0 0 0 128 128 128 128 195 186 176 166 154 143 130 118 106 93 81 66 51 38 28 26 31 45 67 95 126 157 185 207 222 229 228 222 210 196 179 163 147 133 120 109 100 93 88 83 80 77 75 74 72 71 69 66 62 58 52 45 37 30 26 26 30 39 51 67 86 108 130 152 173 192 208 220 146 147 226 217 202 184 162 138 113 88 66 48 34 27 26 32 44 62 85 111 138 165 189 209 223 229 228 218 201 178 151 121 92 66 128 128 128 128 0 0 0 0 0 0 0 0 0
0 0 0 0 0 0 0 0 0 0 128 128 128 128 179 169 158 146 134 122 110 97 86 74 61 47 35 27 26 32 46 68 96 127 157 185 207 222 229 229 222 211 197 181 165 149 135 122 111 102 94 88 84 80 77 75 73 71 69 67 63 59 54 48 41 34 28 26 27 33 43 57 75 95 116 138 160 181 199 213 224 147 146 223 212 196 176 154 129 104 80 60 43 31 26 27 35 49 69 93 120 147 173 196 214 226 229 225 214 195 170 142 112 84 128 128 128 128 0 0 0 0 0 0 0 0 0 0
0 0 0 0 0 0 0 0 0 0 0 128 128 128 172 161 150 138 126 114 102 90 78 67 56 44 33 27 26 33 47 69 96 126 156 183 205 220 228 229 223 213 200 184 168 153 139 126 115 105 97 91 86 82 78 76 73 71 68 65 61 57 51 45 38 31 27 26 29 37 49 64 82 103 125 147 168 188 205 218 226 147 146 220 207 190 169 145 120 96 73 53 38 29 26 29 39 55 76 101 128 156 181 202 218 228 229 223 209 188 162 133 104 76 128 128 128 0 0 0 0 0 0 0 0 0 0 0
0 0 0 0 0 0 0 0 0 0 0 128 128 128 128 154 142 130 118 106 94 82 71 61 51 41 32 26 26 33 47 68 95 124 154 181 203 219 227 229 225 216 204 189 174 158 144 131 120 110 102 95 89 85 81 77 74 71 68 64 60 55 48 42 35 29 26 27 32 41 54 71 90 111 133 155 176 194 210 221 228 147 146 216 202 183 161 137 112 88 66 48 34 27 26 31 44 61 84 110 137 164 188 208 222 229 228 219 203 181 154 125 95 128 128 128 128 0 0 0 0 0 0 0 0 0 0 0
0 0 0 0 0 0 0 0 0 0 0 0 128 128 128 128 134 122 110 98 87 76 65 55 47 38 30 26 27 33 47 67 93 121 150 177 199 216 226 229 227 219 208 195 180 165 151 138 127 117 108 100 94 89 84 80 76 73 68 64 59 53 46 39 32 27 26 28 35 45 60 77 97 119 141 163 183 200 214 224 229 146 145 212 196 176 153 129 104 80 60 43 31 26 27 35 49 68 92 118 145 171 194 213 225 229 226 215 197 174 146 116 128 128 128 128 0 0 0 0 0 0 0 0 0 0 0 0
0 0 0 0 0 0 0 0 0 0 0 0 0 128 128 128 128 115 103 91 80 69 59 50 42 35 29 26 27 34 47 66 90 118 146 172 195 213 224 229 228 223 213 201 187 173 159 146 135 124 115 107 100 94 89 84 79 74 69 64 58 51 44 37 30 26 26 30 38 50 66 84 105 127 149 170 189 206 218 226 229 146 145 207 189 169 145 121 96 73 54 39 29 26 29 38 54 75 99 126 153 178 200 217 227 229 224 211 191 166 138 128 128 128 128 0 0 0 0 0 0 0 0 0 0 0 0 0
0 0 0 0 0 0 0 0 0 0 0 0 0 0 128 128 128 128 96 84 73 63 54 45 38 33 28 26 27 34 46 64 87 113 141 167 190 208 221 228 229 226 218 207 195 182 168 156 144 133 123 115 107 100 94 88 82 77 71 64 57 49 42 34 28 26 27 33 42 56 72 92 113 135 156 177 195 211 222 228 229 146 144 202 183 161 137 113 89 67 49 35 27 26 31 42 60 82 107 134 161 185 206 220 228 229 221 206 185 159 128 128 128 128 0 0 0 0 0 0 0 0 0 0 0 0 0 0
0 0 0 0 0 0 0 0 0 0 0 0 0 0 128 128 128 128 89 78 67 58 49 41 35 30 27 26 27 34 46 63 84 109 135 161 184 203 217 226 229 228 222 213 202 190 178 165 154 142 132 123 115 107 100 93 86 79 72 64 56 48 39 32 27 26 29 36 47 61 79 99 120 142 164 183 201 215 224 229 229 145 143 196 177 154 130 105 82 61 44 32 26 27 34 47 66 89 115 142 168 191 210 223 229 227 218 201 178 151 128 128 128 128 0 0 0 0 0 0 0 0 0 0 0 0 0 0
0 0 0 0 0 0 0 0 0 0 0 0 0 0 0 128 128 128 128 72 62 53 45 38 32 28 26 26 28 34 45 61 81 104 129 154 177 197 213 223 229 229 226 219 210 199 187 175 163 152 142 132 123 114 106 98 90 82 73 64 55 46 37 30 26 26 31 39 51 67 85 106 128 149 170 189 206 218 226 229 227 145 142 190 170 147 122 98 75 55 40 30 26 28 37 52 72 96 122 149 175 197 215 226 229 226 214 195 171 128 128 128 128 0 0 0 0 0 0 0 0 0 0 0 0 0 0 0
0 0 0 0 0 0 0 0 0 0 0 0 0 0 0 0 128 128 128 128 57 48 41 35 30 27 26 26 29 35 45 60 78 100 124 148 171 191 207 219 227 229 228 223 216 206 196 185 173 162 151 141 131 121 112 103 93 84 74 63 53 43 34 28 26 27 33 43 56 73 92 113 135 156 177 195 210 221 228 229 226 144 142 185 163 140 115 91 69 51 36 28 26 30 40 57 78 103 129 156 181 202 218 227 229 223 210 190 128 128 128 128 0 0 0 0 0 0 0 0 0 0 0 0 0 0 0 0
0 0 0 0 0 0 0 0 0 0 0 0 0 0 0 0 0 128 128 128 128 44 38 32 28 26 26 27 30 36 46 59 76 97 119 142 164 184 201 215 224 229 229 227 221 213 204 193 182 171 160 149 139 128 117 107 96 85 74 62 51 40 31 27 26 29 36 47 61 79 99 120 142 163 183 200 214 224 229 229 223 144 141 179 156 132 108 85 63 46 33 27 26 32 44 62 84 110 137 163 187 207 221 229 228 221 205 128 128 128 128 0 0 0 0 0 0 0 0 0 0 0 0 0 0 0 0 0
0 0 0 0 0 0 0 0 0 0 0 0 0 0 0 0 0 0 128 128 128 128 35 30 27 26 26 28 32 38 47 60 75 94 115 136 158 178 195 210 220 227 229 229 225 219 210 201 191 180 168 157 145 134 122 110 98 85 72 60 47 37 29 26 26 31 39 51 67 85 105 127 148 169 188 205 218 226 229 228 221 143 140 172 150 126 101 78 58 42 31 26 27 35 48 67 91 117 143 169 193 211 224 229 227 217 128 128 128 128 0 0 0 0 0 0 0 0 0 0 0 0 0 0 0 0 0 0
0 0 0 0 0 0 0 0 0 0 0 0 0 0 0 0 0 0 0 128 128 128 128 28 26 26 27 30 35 41 50 61 76 93 112 132 153 172 190 205 216 224 228 229 227 223 216 207 197 187 175 164 151 139 126 112 98 84 70 56 43 34 28 26 27 33 43 56 72 91 112 133 155 175 194 209 220 227 229 226 218 142 139 166 143 119 95 73 53 39 29 26 28 38 53 73 97 123 150 176 198 215 226 229 226 128 128 128 128 0 0 0 0 0 0 0 0 0 0 0 0 0 0 0 0 0 0 0
0 0 0 0 0 0 0 0 0 0 0 0 0 0 0 0 0 0 0 0 128 128 128 128 128 26 28 32 37 45 54 64 78 93 111 130 149 168 185 200 212 221 227 229 229 225 220 212 203 193 181 169 156 142 128 113 97 82 66 52 40 32 27 26 29 35 46 60 78 97 118 140 161 181 198 213 223 229 229 224 215 141 138 160 137 112 89 67 49 36 28 26 30 41 57 79 103 130 157 181 202 218 227 128 128 128 128 128 0 0 0 0 0 0 0 0 0 0 0 0 0 0 0 0 0 0 0 0
0 0 0 0 0 0 0 0 0 0 0 0 0 0 0 0 0 0 0 0 0 128 128 128 128 128 29 34 40 48 58 69 82 96 112 129 147 165 181 196 209 218 225 229 229 227 223 216 207 197 185 172 158 143 127 111 94 77 61 48 37 30 26 26 30 38 50 65 83 103 124 146 167 186 203 216 225 229 228 222 211 140 137 154 130 106 83 62 45 33 26 26 32 45 62 84 110 136 163 187 207 221 128 128 128 128 128 0 0 0 0 0 0 0 0 0 0 0 0 0 0 0 0 0 0 0 0 0
0 0 0 0 0 0 0 0 0 0 0 0 0 0 0 0 0 0 0 0 0 0 128 128 128 128 128 36 43 52 62 74 87 101 115 131 148 164 180 194 207 217 224 228 229 228 224 218 209 199 187 173 158 142 125 106 89 72 57 44 34 28 26 27 32 41 54 70 89 109 130 152 172 191 207 219 227 229 227 220 208 139 136 148 124 100 78 58 42 31 26 27 35 48 67 90 116 143 168 192 210 128 128 128 128 128 0 0 0 0 0 0 0 0 0 0 0 0 0 0 0 0 0 0 0 0 0 0
0 0 0 0 0 0 0 0 0 0 0 0 0 0 0 0 0 0 0 0 0 0 0 128 128 128 128 128 47 56 67 79 92 106 121 136 151 166 181 194 206 216 223 228 229 228 225 219 210 199 186 172 155 138 119 101 83 67 53 41 32 27 26 28 34 45 58 75 94 115 136 158 178 195 210 221 228 229 226 217 204 139 135 142 118 95 72 53 39 29 26 28 37 52 72 96 122 148 174 196 128 128 128 128 128 0 0 0 0 0 0 0 0 0 0 0 0 0 0 0 0 0 0 0 0 0 0 0
0 0 0 0 0 0 0 0 0 0 0 0 0 0 0 0 0 0 0 0 0 0 0 0 0 128 128 128 128 128 71 84 97 111 126 141 156 171 184 197 208 217 224 228 229 228 224 218 209 197 183 167 150 132 114 96 78 63 49 38 30 26 26 29 37 48 63 80 100 120 142 163 182 200 213 223 229 229 224 214 200 138 134 137 113 89 68 50 36 28 26 30 40 56 77 101 128 154 128 128 128 128 128 0 0 0 0 0 0 0 0 0 0 0 0 0 0 0 0 0 0 0 0 0 0 0 0 0
0 0 0 0 0 0 0 0 0 0 0 0 0 0 0 0 0 0 0 0 0 0 0 0 0 0 128 128 128 128 128 88 102 117 132 147 161 175 189 200 211 219 225 229 229 228 223 216 206 193 179 162 145 127 108 90 74 58 46 36 29 26 26 31 40 52 67 85 105 126 147 168 187 203 216 225 229 228 222 211 196 137 133 131 107 84 63 46 34 27 26 32 43 60 82 107 133 128 128 128 128 128 0 0 0 0 0 0 0 0 0 0 0 0 0 0 0 0 0 0 0 0 0 0 0 0 0 0
0 0 0 0 0 0 0 0 0 0 0 0 0 0 0 0 0 0 0 0 0 0 0 0 0 0 0 128 128 128 128 128 128 122 137 152 166 180 193 204 214 221 226 229 229 227 221 213 202 189 174 158 140 122 103 86 69 55 43 33 28 26 27 33 42 55 71 90 110 131 152 173 191 207 219 227 229 227 220 208 192 136 132 126 102 79 59 43 32 26 27 33 46 65 87 128 128 128 128 128 128 0 0 0 0 0 0 0 0 0 0 0 0 0 0 0 0 0 0 0 0 0 0 0 0 0 0 0
0 0 0 0 0 0 0 0 0 0 0 0 0 0 0 0 0 0 0 0 0 0 0 0 0 0 0 0 0 128 128 128 128 128 128 156 171 184 196 207 216 223 227 229 229 225 219 210 199 185 170 153 135 117 98 81 65 51 40 32 27 26 28 35 45 59 76 95 115 136 157 177 195 210 221 228 229 226 218 205 188 135 131 121 97 75 55 40 30 26 28 36 50 128 128 128 128 128 128 0 0 0 0 0 0 0 0 0 0 0 0 0 0 0 0 0 0 0 0 0 0 0 0 0 0 0 0 0
0 0 0 0 0 0 0 0 0 0 0 0 0 0 0 0 0 0 0 0 0 0 0 0 0 0 0 0 0 0 128 128 128 128 128 128 128 188 200 210 218 225 228 229 228 224 217 207 195 181 165 148 130 112 94 77 61 48 38 30 26 26 30 37 48 63 80 99 120 141 162 182 199 213 223 228 229 225 216 202 184 134 130 116 92 70 52 38 29 26 29 128 128 128 128 128 128 128 0 0 0 0 0 0 0 0 0 0 0 0 0 0 0 0 0 0 0 0 0 0 0 0 0 0 0 0 0 0
0 0 0 0 0 0 0 0 0 0 0 0 0 0 0 0 0 0 0 0 0 0 0 0 0 0 0 0 0 0 0 0 128 128 128 128 128 128 128 213 220 226 229 229 227 222 214 204 192 177 161 144 125 107 90 73 58 45 35 29 26 26 31 39 51 66 84 104 125 146 166 186 202 215 224 229 229 223 213 198 180 133 129 111 88 67 49 35 28 128 128 128 128 128 128 128 0 0 0 0 0 0 0 0 0 0 0 0 0 0 0 0 0 0 0 0 0 0 0 0 0 0 0 0 0 0 0 0
0 0 0 0 0 0 0 0 0 0 0 0 0 0 0 0 0 0 0 0 0 0 0 0 0 0 0 0 0 0 0 0 0 0 128 128 128 128 128 128 128 227 229 229 226 220 212 201 188 173 157 139 121 103 85 69 55 43 34 28 26 27 32 42 54 70 88 108 129 150 171 189 205 218 226 229 228 222 210 195 176 132 128 106 83 63 46 128 128 128 128 128 128 128 0 0 0 0 0 0 0 0 0 0 0 0 0 0 0 0 0 0 0 0 0 0 0 0 0 0 0 0 0 0 0 0 0 0
0 0 0 0 0 0 0 0 0 0 0 0 0 0 0 0 0 0 0 0 0 0 0 0 0 0 0 0 0 0 0 0 0 0 0 0 128 128 128 128 128 128 128 128 225 219 210 198 185 169 153 135 117 99 82 66 52 40 32 27 26 28 34 44 57 74 92 112 134 155 175 193 208 219 227 229 227 220 208 192 172 132 127 102 128 128 128 128 128 128 128 128 0 0 0 0 0 0 0 0 0 0 0 0 0 0 0 0 0 0 0 0 0 0 0 0 0 0 0 0 0 0 0 0 0 0 0 0
0 0 0 0 0 0 0 0 0 0 0 0 0 0 0 0 0 0 0 0 0 0 0 0 0 0 0 0 0 0 0 0 0 0 0 0 0 0 128 128 128 128 128 128 128 128 128 195 181 166 149 131 113 95 78 63 49 38 31 26 26 29 36 46 60 77 96 117 138 159 178 196 210 221 228 229 226 218 205 188 168 128 128 128 128 128 128 128 128 128 0 0 0 0 0 0 0 0 0 0 0 0 0 0 0 0 0 0 0 0 0 0 0 0 0 0 0 0 0 0 0 0 0 0 0 0 0 0
0 0 0 0 0 0 0 0 0 0 0 0 0 0 0 0 0 0 0 0 0 0 0 0 0 0 0 0 0 0 0 0 0 0 0 0 0 0 0 0 128 128 128 128 128 128 128 128 128 128 128 127 109 91 75 60 47 37 29 26 26 30 38 49 63 81 100 121 142 162 182 199 213 223 228 229 225 128 128 128 128 128 128 128 128 128 128 128 0 0 0 0 0 0 0 0 0 0 0 0 0 0 0 0 0 0 0 0 0 0 0 0 0 0 0 0 0 0 0 0 0 0 0 0 0 0 0 0
0 0 0 0 0 0 0 0 0 0 0 0 0 0 0 0 0 0 0 0 0 0 0 0 0 0 0 0 0 0 0 0 0 0 0 0 0 0 0 0 0 0 0 128 128 128 128 128 128 128 128 128 128 128 128 128 45 35 29 26 26 31 39 51 66 84 104 124 145 166 185 201 128 128 128 128 128 128 128 128 128 128 128 128 128 0 0 0 0 0 0 0 0 0 0 0 0 0 0 0 0 0 0 0 0 0 0 0 0 0 0 0 0 0 0 0 0 0 0 0 0 0 0 0 0 0 0 0
0 0 0 0 0 0 0 0 0 0 0 0 0 0 0 0 0 0 0 0 0 0 0 0 0 0 0 0 0 0 0 0 0 0 0 0 0 0 0 0 0 0 0 0 0 0 128 128 128 128 128 128 128 128 128 128 128 128 128 128 128 128 128 128 128 128 128 128 128 128 128 128 128 128 128 128 128 128 128 128 128 128 0 0 0 0 0 0 0 0 0 0 0 0 0 0 0 0 0 0 0 0 0 0 0 0 0 0 0 0 0 0 0 0 0 0 0 0 0 0 0 0 0 0 0 0 0 0
0 0 0 0 0 0 0 0 0 0 0 0 0 0 0 0 0 0 0 0 0 0 0 0 0 0 0 0 0 0 0 0 0 0 0 0 0 0 0 0 0 0 0 0 0 0 0 0 0 0 128 128 128 128 128 128 128 128 128 128 128 128 128 128 128 128 128 128 128 128 128 128 128 128 128 128 128 128 0 0 0 0 0 0 0 0 0 0 0 0 0 0 0 0 0 0 0 0 0 0 0 0 0 0 0 0 0 0 0 0 0 0 0 0 0 0 0 0 0 0 0 0 0 0 0 0 0 0
0 0 0 0 0 0 0 0 0 0 0 0 0 0 0 0 0 0 0 0 0 0 0 0 0 0 0 0 0 0 0 0 0 0 0 0 0 0 0 0 0 0 0 0 0 0 0 0 0 0 0 0 0 0 0 0 128 128 128 128 128 128 128 128 128 128 128 128 128 128 128 128 0 0 0 0 0 0 0 0 0 0 0 0 0 0 0 0 0 0 0 0 0 0 0 0 0 0 0 0 0 0 0 0 0 0 0 0 0 0 0 0 0 0 0 0 0 0 0 0 0 0 0 0 0 0 0 0
