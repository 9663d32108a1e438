P2
# a frame
128 128
255
0 0 0 0 0 0 0 0 0 0 0 0 0 0 0 0 0 0 0 0 0 0 0 0 0 0 0 0 0 0 0 0 0 0 0 0 0 0 0 0 0 0 0 0 0 0 0 0 0 0 0 0 0 0 0 0 128 128 128 128 128 128 128 128 128 128 128 128 128 128 128 128 0 0 0 0 0 0 0 0 0 0 0 0 0 0 0 0 0 0 0 0 0 0 0 0 0 0 0 0 0 0 0 0 0 0 0 0 0 0 0 0 0 0 0 0 0 0 0 0 0 0 0 0 0 0 0 0
0 0 0 0 0 0 0 0 0 0 0 0 0 0 0 0 0 0 0 0 0 0 0 0 0 0 0 0 0 0 0 0 0 0 0 0 0 0 0 0 0 0 0 0 0 0 0 0 0 0 128 128 128 128 128 128 128 128 128 128 128 128 128 128 128 128 128 128 128 128 128 128 128 128 128 128 128 128 0 0 0 0 0 0 0 0 0 0 0 0 0 0 0 0 0 0 0 0 0 0 0 0 0 0 0 0 0 0 0 0 0 0 0 0 0 0 0 0 0 0 0 0 0 0 0 0 0 0
0 0 0 0 0 0 0 0 0 0 0 0 0 0 0 0 0 0 0 0 0 0 0 0 0 0 0 0 0 0 0 0 0 0 0 0 0 0 0 0 0 0 0 0 0 0 128 128 128 128 128 128 128 128 128 128 128 128 128 128 128 128 128 128 128 128 128 128 128 128 128 128 128 128 128 128 128 128 128 128 128 128 0 0 0 0 0 0 0 0 0 0 0 0 0 0 0 0 0 0 0 0 0 0 0 0 0 0 0 0 0 0 0 0 0 0 0 0 0 0 0 0 0 0 0 0 0 0
0 0 0 0 0 0 0 0 0 0 0 0 0 0 0 0 0 0 0 0 0 0 0 0 0 0 0 0 0 0 0 0 0 0 0 0 0 0 0 0 0 0 0 128 128 128 128 128 128 128 128 128 128 128 128 128 82 66 52 41 33 27 26 27 33 42 55 70 88 108 128 149 128 128 128 128 128 128 128 128 128 128 128 128 128 0 0 0 0 0 0 0 0 0 0 0 0 0 0 0 0 0 0 0 0 0 0 0 0 0 0 0 0 0 0 0 0 0 0 0 0 0 0 0 0 0 0 0
0 0 0 0 0 0 0 0 0 0 0 0 0 0 0 0 0 0 0 0 0 0 0 0 0 0 0 0 0 0 0 0 0 0 0 0 0 0 0 0 128 128 128 128 128 128 128 128 128 128 128 143 125 108 91 75 60 47 37 30 26 26 29 36 46 59 75 94 113 134 154 174 192 207 218 226 229 128 128 128 128 128 128 128 128 128 128 128 0 0 0 0 0 0 0 0 0 0 0 0 0 0 0 0 0 0 0 0 0 0 0 0 0 0 0 0 0 0 0 0 0 0 0 0 0 0 0 0
0 0 0 0 0 0 0 0 0 0 0 0 0 0 0 0 0 0 0 0 0 0 0 0 0 0 0 0 0 0 0 0 0 0 0 0 0 0 128 128 128 128 128 128 128 128 128 182 167 151 134 117 100 83 68 54 43 34 28 26 26 31 39 50 64 81 99 119 139 159 178 195 210 220 227 229 227 220 209 193 174 128 128 128 128 128 128 128 128 128 0 0 0 0 0 0 0 0 0 0 0 0 0 0 0 0 0 0 0 0 0 0 0 0 0 0 0 0 0 0 0 0 0 0 0 0 0 0
0 0 0 0 0 0 0 0 0 0 0 0 0 0 0 0 0 0 0 0 0 0 0 0 0 0 0 0 0 0 0 0 0 0 0 0 128 128 128 128 128 128 128 128 200 188 174 158 142 125 108 92 76 62 49 39 31 27 26 28 33 42 54 69 86 105 125 145 165 183 199 212 222 228 229 226 218 206 190 171 150 127 123 82 128 128 128 128 128 128 128 128 0 0 0 0 0 0 0 0 0 0 0 0 0 0 0 0 0 0 0 0 0 0 0 0 0 0 0 0 0 0 0 0 0 0 0 0
0 0 0 0 0 0 0 0 0 0 0 0 0 0 0 0 0 0 0 0 0 0 0 0 0 0 0 0 0 0 0 0 0 0 128 128 128 128 128 128 128 214 204 193 180 165 150 133 117 100 84 69 56 44 35 29 26 26 29 36 46 59 74 92 111 130 150 169 187 202 215 224 229 229 225 217 204 188 168 147 124 123 119 61 45 33 27 128 128 128 128 128 128 128 0 0 0 0 0 0 0 0 0 0 0 0 0 0 0 0 0 0 0 0 0 0 0 0 0 0 0 0 0 0 0 0 0 0
0 0 0 0 0 0 0 0 0 0 0 0 0 0 0 0 0 0 0 0 0 0 0 0 0 0 0 0 0 0 0 0 128 128 128 128 128 128 128 216 208 197 185 171 157 141 124 108 92 77 63 50 40 32 27 26 27 31 39 50 64 80 97 116 136 156 174 191 206 217 225 229 229 224 215 202 185 165 144 121 99 118 115 44 33 27 26 31 41 128 128 128 128 128 128 128 0 0 0 0 0 0 0 0 0 0 0 0 0 0 0 0 0 0 0 0 0 0 0 0 0 0 0 0 0 0 0 0
0 0 0 0 0 0 0 0 0 0 0 0 0 0 0 0 0 0 0 0 0 0 0 0 0 0 0 0 0 0 128 128 128 128 128 128 128 219 211 201 190 177 163 148 132 116 100 84 70 56 45 36 30 26 26 28 34 43 54 69 85 103 122 142 161 179 195 209 219 226 229 228 222 213 199 182 162 141 118 96 76 114 112 32 26 26 31 42 58 77 100 128 128 128 128 128 128 128 0 0 0 0 0 0 0 0 0 0 0 0 0 0 0 0 0 0 0 0 0 0 0 0 0 0 0 0 0 0
0 0 0 0 0 0 0 0 0 0 0 0 0 0 0 0 0 0 0 0 0 0 0 0 0 0 0 0 0 128 128 128 128 128 128 220 214 205 194 182 169 154 139 123 107 91 76 63 51 41 33 28 26 26 30 37 47 59 74 91 109 128 147 166 183 199 212 221 227 229 227 221 211 196 179 159 138 116 94 74 56 111 109 26 26 32 43 58 78 101 125 150 173 128 128 128 128 128 128 0 0 0 0 0 0 0 0 0 0 0 0 0 0 0 0 0 0 0 0 0 0 0 0 0 0 0 0 0
0 0 0 0 0 0 0 0 0 0 0 0 0 0 0 0 0 0 0 0 0 0 0 0 0 0 0 128 128 128 128 128 128 222 216 208 198 186 174 160 145 129 114 98 83 69 57 46 37 30 27 26 27 32 40 51 64 80 97 115 134 153 171 188 202 214 223 228 229 226 219 208 194 176 156 135 113 91 71 54 40 109 108 26 32 43 59 79 101 125 150 173 194 211 223 128 128 128 128 128 128 0 0 0 0 0 0 0 0 0 0 0 0 0 0 0 0 0 0 0 0 0 0 0 0 0 0 0
0 0 0 0 0 0 0 0 0 0 0 0 0 0 0 0 0 0 0 0 0 0 0 0 0 0 128 128 128 128 128 223 218 210 201 190 178 165 151 136 120 105 90 76 63 51 41 34 28 26 26 29 35 44 56 69 85 103 121 140 158 176 192 206 217 225 229 229 225 217 206 191 173 153 132 110 89 69 53 39 30 108 109 33 44 60 79 102 126 150 173 194 211 223 229 229 222 128 128 128 128 128 0 0 0 0 0 0 0 0 0 0 0 0 0 0 0 0 0 0 0 0 0 0 0 0 0 0
0 0 0 0 0 0 0 0 0 0 0 0 0 0 0 0 0 0 0 0 0 0 0 0 0 128 128 128 128 128 219 212 204 194 182 169 156 141 126 111 96 82 69 56 46 37 31 27 26 27 31 38 48 60 75 91 109 127 145 163 181 196 209 219 226 229 229 224 216 203 188 170 150 129 107 86 67 51 38 30 26 109 110 45 60 80 102 126 150 173 194 211 223 229 229 222 210 192 128 128 128 128 128 0 0 0 0 0 0 0 0 0 0 0 0 0 0 0 0 0 0 0 0 0 0 0 0 0
0 0 0 0 0 0 0 0 0 0 0 0 0 0 0 0 0 0 0 0 0 0 0 128 128 128 128 128 220 214 206 196 186 173 160 146 132 117 102 88 74 62 51 41 34 29 26 26 29 34 42 53 66 81 97 115 133 151 169 185 200 212 221 227 229 228 223 213 201 185 167 147 126 104 84 65 49 37 29 26 27 110 112 61 81 103 127 151 173 194 210 222 229 229 223 210 193 171 146 119 128 128 128 128 128 0 0 0 0 0 0 0 0 0 0 0 0 0 0 0 0 0 0 0 0 0 0 0
0 0 0 0 0 0 0 0 0 0 0 0 0 0 0 0 0 0 0 0 0 0 128 128 128 128 128 215 208 199 189 177 164 151 137 122 108 94 80 67 55 45 37 31 27 26 27 31 37 46 58 71 86 103 121 139 157 174 189 203 215 223 228 229 227 221 211 198 182 164 143 122 102 82 63 48 36 29 26 27 34 112 115 81 103 127 151 173 194 210 222 229 229 223 211 194 172 148 121 95 71 128 128 128 128 128 0 0 0 0 0 0 0 0 0 0 0 0 0 0 0 0 0 0 0 0 0 0
0 0 0 0 0 0 0 0 0 0 0 0 0 0 0 0 0 0 0 0 0 128 128 128 128 128 209 201 191 180 168 155 141 127 113 99 85 72 60 50 41 34 29 26 26 28 33 41 50 63 77 92 109 127 145 162 179 194 207 217 225 229 229 226 219 209 195 179 160 140 119 99 79 62 47 35 28 26 28 35 47 115 119 104 127 151 173 194 210 222 228 229 223 212 195 174 149 123 98 73 53 37 128 128 128 128 128 0 0 0 0 0 0 0 0 0 0 0 0 0 0 0 0 0 0 0 0 0
0 0 0 0 0 0 0 0 0 0 0 0 0 0 0 0 0 0 0 0 128 128 128 128 128 203 193 183 171 159 145 132 118 104 90 77 65 54 44 37 31 27 26 27 30 36 45 55 68 83 98 115 133 150 167 183 198 210 219 226 229 229 225 217 207 193 176 157 137 116 96 77 60 45 34 28 26 28 36 47 63 119 123 128 151 173 193 210 222 228 229 224 213 196 175 151 126 100 76 55 39 29 26 128 128 128 128 128 0 0 0 0 0 0 0 0 0 0 0 0 0 0 0 0 0 0 0 0
0 0 0 0 0 0 0 0 0 0 0 0 0 0 0 0 0 0 0 128 128 128 128 204 195 185 174 162 149 136 122 108 95 82 70 58 48 40 33 28 26 26 28 33 40 49 60 74 89 105 122 139 156 173 188 201 213 221 227 229 228 224 215 204 190 173 154 134 113 93 75 58 44 34 27 26 28 36 48 64 84 123 128 151 173 193 210 222 228 229 224 213 197 177 153 128 102 78 57 40 29 26 29 39 56 128 128 128 128 0 0 0 0 0 0 0 0 0 0 0 0 0 0 0 0 0 0 0
0 0 0 0 0 0 0 0 0 0 0 0 0 0 0 0 0 0 128 128 128 128 196 187 176 164 152 139 126 113 99 86 74 62 52 43 36 30 27 26 26 30 35 43 54 66 79 95 111 128 145 162 178 192 205 215 223 228 229 228 222 213 201 187 170 151 131 111 91 72 56 43 33 27 26 29 37 49 65 84 106 128 132 173 193 209 221 228 229 225 214 198 178 155 130 104 80 59 42 30 26 28 37 53 74 100 128 128 128 128 0 0 0 0 0 0 0 0 0 0 0 0 0 0 0 0 0 0
0 0 0 0 0 0 0 0 0 0 0 0 0 0 0 0 0 128 128 128 128 188 178 167 155 142 129 116 103 90 78 66 56 46 39 32 28 26 26 28 32 39 48 59 71 85 101 117 134 151 167 182 196 208 218 225 229 229 227 220 211 199 184 166 147 128 108 88 70 54 41 32 27 26 29 37 50 66 85 106 129 132 136 193 209 221 228 229 225 215 200 180 157 132 107 82 61 43 31 26 27 36 50 71 96 123 151 128 128 128 128 0 0 0 0 0 0 0 0 0 0 0 0 0 0 0 0 0
0 0 0 0 0 0 0 0 0 0 0 0 0 0 0 0 128 128 128 128 179 168 157 145 132 119 107 94 82 70 59 50 41 35 30 27 26 27 30 35 43 52 64 77 92 107 124 140 157 172 187 200 211 220 226 229 229 225 219 209 196 180 163 144 124 105 86 68 53 40 31 26 26 30 38 50 66 86 107 129 152 136 140 209 221 228 229 225 215 201 181 159 134 109 84 63 45 32 26 27 34 48 68 92 119 146 173 196 128 128 128 128 0 0 0 0 0 0 0 0 0 0 0 0 0 0 0 0
0 0 0 0 0 0 0 0 0 0 0 0 0 0 0 128 128 128 128 169 158 147 134 122 110 97 85 73 63 53 44 37 31 28 26 26 28 32 39 47 57 70 83 98 114 130 146 162 178 192 204 214 222 227 229 228 224 217 206 193 177 160 141 121 102 83 66 51 39 31 26 26 30 39 51 67 86 107 130 152 173 140 143 221 228 229 226 216 202 183 161 136 111 87 65 47 34 27 26 33 46 64 88 114 142 168 192 211 224 128 128 128 128 0 0 0 0 0 0 0 0 0 0 0 0 0 0 0
0 0 0 0 0 0 0 0 0 0 0 0 0 0 128 128 128 128 160 148 136 124 112 100 88 77 66 56 47 39 33 29 26 26 27 30 35 43 52 63 75 89 104 120 136 152 168 183 196 208 217 224 228 229 228 223 215 204 190 174 156 138 118 99 81 64 49 38 30 26 26 31 39 52 68 87 108 130 152 173 193 143 145 228 229 226 217 203 184 162 138 113 89 67 48 35 27 26 31 43 61 84 110 137 164 188 208 222 229 228 128 128 128 128 0 0 0 0 0 0 0 0 0 0 0 0 0 0
0 0 0 0 0 0 0 0 0 0 0 0 0 0 128 128 128 128 138 126 114 102 91 79 69 59 50 42 35 30 27 26 26 28 33 39 47 57 69 82 96 111 127 143 158 173 187 200 211 219 226 229 229 227 221 212 201 187 171 153 134 115 96 78 62 48 37 29 26 26 31 40 53 69 88 108 130 152 173 192 208 145 146 229 226 217 204 186 164 140 116 91 69 50 36 28 26 30 41 58 80 105 132 159 184 205 220 228 229 221 128 128 128 128 0 0 0 0 0 0 0 0 0 0 0 0 0 0
0 0 0 0 0 0 0 0 0 0 0 0 0 128 128 128 128 127 116 104 93 82 71 61 52 44 37 32 28 26 26 27 30 36 43 52 62 75 88 102 118 133 149 164 179 192 204 214 222 227 229 229 226 219 210 198 184 167 150 131 112 93 76 60 47 36 29 26 27 31 41 53 69 88 109 131 153 173 192 208 220 146 147 226 218 205 187 166 142 118 94 71 52 38 28 26 29 39 55 76 101 128 155 180 201 218 227 229 224 210 190 128 128 128 128 0 0 0 0 0 0 0 0 0 0 0 0 0
0 0 0 0 0 0 0 0 0 0 0 0 128 128 128 128 117 106 95 84 73 63 54 46 39 33 29 27 26 26 29 33 39 47 57 68 81 94 109 124 139 155 170 184 196 207 217 223 228 229 228 224 217 207 195 180 164 146 128 109 91 73 58 45 35 28 26 27 32 41 54 70 89 110 131 153 173 192 208 220 227 147 146 219 206 189 168 145 120 96 74 54 39 29 26 28 37 52 73 97 123 150 175 198 215 226 229 225 214 195 171 144 128 128 128 128 0 0 0 0 0 0 0 0 0 0 0 0
0 0 0 0 0 0 0 0 0 0 0 128 128 128 128 107 96 85 75 65 56 48 41 35 30 27 26 26 28 31 36 44 52 63 74 87 101 116 131 146 161 175 188 200 211 219 225 229 229 227 223 215 205 192 177 161 143 124 106 88 71 56 44 34 28 26 27 32 42 55 71 90 110 131 153 173 192 207 219 227 229 146 145 207 190 170 147 123 99 76 56 41 30 26 27 36 50 69 93 118 145 171 194 212 224 229 227 217 200 177 150 121 93 128 128 128 128 0 0 0 0 0 0 0 0 0 0 0
0 0 0 0 0 0 0 0 0 0 0 128 128 128 97 86 76 67 58 50 42 36 32 28 26 26 27 30 34 40 48 58 68 81 94 108 122 137 152 167 180 193 204 214 221 226 229 229 226 221 213 202 189 174 157 140 121 103 85 69 54 42 33 28 26 27 33 43 56 72 90 111 132 153 173 192 207 219 227 229 227 145 143 191 171 149 125 101 78 58 42 31 26 27 34 47 66 88 114 140 166 190 209 222 229 228 220 204 183 157 128 100 73 51 128 128 128 0 0 0 0 0 0 0 0 0 0 0
0 0 0 0 0 0 0 0 0 0 128 128 128 128 77 68 59 51 44 38 33 29 26 26 26 28 32 38 45 53 63 75 87 100 114 129 144 158 172 185 197 208 217 223 228 229 229 225 219 210 199 186 170 154 136 118 100 83 67 53 41 33 27 26 28 34 43 56 72 91 111 132 153 173 191 207 219 227 229 227 220 143 140 173 151 127 103 81 61 44 32 26 26 33 45 62 84 109 136 162 185 205 220 228 229 222 208 188 163 135 107 79 56 38 128 128 128 128 0 0 0 0 0 0 0 0 0 0
0 0 0 0 0 0 0 0 0 128 128 128 128 69 60 52 45 39 34 30 27 26 26 27 31 35 42 49 59 69 81 94 107 121 136 150 164 178 190 201 211 219 225 228 229 228 224 217 208 196 182 167 150 133 115 97 80 65 51 40 32 27 26 28 34 44 57 73 91 112 132 153 173 191 207 219 226 229 228 221 210 140 136 153 129 106 83 63 46 34 27 26 31 42 59 80 105 131 157 181 202 218 227 229 224 212 193 170 142 114 86 61 42 30 26 128 128 128 128 0 0 0 0 0 0 0 0 0
0 0 0 0 0 0 0 0 0 128 128 128 61 53 46 40 35 30 27 26 26 27 29 34 39 46 55 65 76 88 101 114 128 142 156 170 183 195 205 214 221 226 229 229 227 222 215 205 193 179 164 147 129 112 94 78 63 49 39 31 27 26 28 35 45 58 74 92 112 133 153 173 191 206 218 226 229 228 222 211 195 137 133 132 108 86 65 48 35 27 26 30 40 56 76 100 126 152 177 198 215 226 229 226 216 198 176 149 121 93 67 47 32 26 28 38 128 128 128 0 0 0 0 0 0 0 0 0
0 0 0 0 0 0 0 0 128 128 128 128 47 40 35 31 28 26 26 26 28 32 37 43 51 60 71 82 94 107 121 135 149 162 176 188 199 209 217 223 228 229 229 226 220 212 202 190 176 160 143 126 109 91 75 61 48 38 30 26 26 29 35 45 59 75 93 112 133 153 173 191 206 218 226 229 228 222 211 197 178 133 129 111 88 67 50 36 28 26 29 38 53 73 96 121 147 172 194 212 224 229 228 219 203 182 156 128 100 74 52 36 27 26 34 51 128 128 128 128 0 0 0 0 0 0 0 0
0 0 0 0 0 0 0 0 128 128 128 41 36 32 28 26 26 26 28 31 35 41 48 57 66 77 89 101 114 128 142 155 168 181 193 203 212 220 225 228 229 228 225 218 210 199 187 172 157 140 123 105 89 73 59 46 37 30 26 26 29 36 46 59 75 93 113 133 154 173 191 206 218 226 229 228 223 212 198 180 159 129 125 91 70 52 38 29 26 28 36 50 69 91 116 142 167 190 208 222 229 229 221 207 187 163 135 107 80 57 39 28 26 31 45 66 92 128 128 128 0 0 0 0 0 0 0 0
0 0 0 0 0 0 0 128 128 128 128 32 29 27 26 26 27 30 34 39 46 54 63 73 84 96 108 121 135 148 161 174 186 197 207 215 222 227 229 229 227 223 216 207 196 183 169 153 136 119 102 86 71 57 45 36 29 26 26 30 36 47 60 76 94 113 134 154 173 190 206 217 225 229 228 223 213 199 181 161 139 125 121 72 54 39 30 26 27 35 48 65 87 111 137 162 185 205 219 228 229 224 211 193 169 143 114 87 63 44 31 26 29 40 59 84 113 128 128 128 128 0 0 0 0 0 0 0
0 0 0 0 0 0 0 128 128 128 29 27 26 26 27 29 33 38 44 51 59 69 79 91 103 116 129 142 155 168 180 191 202 211 218 224 228 229 229 226 221 214 205 193 180 165 150 133 116 99 83 68 55 44 35 29 26 26 30 37 47 61 77 95 114 134 154 173 190 205 217 225 229 229 224 214 200 183 163 141 118 122 118 56 41 31 26 27 33 45 62 83 107 132 157 181 201 217 226 229 226 215 198 175 150 122 94 69 48 34 26 27 36 53 76 104 134 163 128 128 128 0 0 0 0 0 0 0
0 0 0 0 0 0 128 128 128 128 26 26 26 29 32 36 42 49 57 65 75 86 98 110 123 136 148 161 173 185 196 206 214 221 225 229 229 228 225 219 211 202 190 177 162 146 130 113 96 81 66 53 42 34 28 26 26 30 38 48 62 77 95 114 134 154 173 190 205 217 225 229 229 224 215 202 185 165 143 121 98 118 115 43 32 26 26 32 43 59 79 102 127 152 176 197 214 225 229 227 218 202 182 157 129 102 76 54 37 28 26 32 47 68 94 124 154 182 128 128 128 128 0 0 0 0 0 0
0 0 0 0 0 0 128 128 128 26 26 28 31 35 40 47 54 63 72 82 93 105 117 130 142 155 167 179 190 200 209 217 223 227 229 229 227 223 217 209 199 187 173 158 142 126 110 94 78 64 51 41 33 28 26 27 31 38 49 62 78 96 115 134 154 173 190 205 216 225 229 229 224 216 203 186 167 146 123 101 80 115 112 33 27 26 30 40 55 75 97 122 147 171 193 210 223 229 228 221 207 187 163 137 109 83 59 41 29 26 30 42 61 86 114 144 173 198 216 128 128 128 0 0 0 0 0 0
0 0 0 0 0 128 128 128 128 28 31 34 39 45 52 60 69 79 89 101 112 125 137 149 161 173 185 195 204 213 219 225 228 229 229 226 222 215 206 196 183 170 155 139 123 107 91 76 62 50 40 32 27 26 27 31 39 50 63 79 96 115 134 154 172 189 204 216 224 229 229 225 216 204 188 169 148 126 104 82 63 112 110 28 26 29 38 52 71 93 117 142 166 189 207 220 228 229 223 211 193 170 144 116 90 65 46 32 26 28 37 54 77 105 135 164 190 211 225 128 128 128 128 0 0 0 0 0
0 0 0 0 0 128 128 128 30 34 38 44 50 58 66 76 86 97 108 120 132 144 156 168 179 190 200 208 216 222 226 229 229 228 225 220 212 203 192 180 166 151 135 119 103 88 73 60 48 39 31 27 26 27 32 40 50 64 79 97 115 135 154 172 189 204 216 224 229 229 225 217 205 190 171 150 128 106 85 65 49 110 109 26 28 36 49 67 88 112 137 161 184 203 218 227 229 225 215 198 176 151 124 97 72 51 35 27 26 33 48 69 96 125 154 182 205 221 229 228 128 128 128 0 0 0 0 0
0 0 0 0 128 128 128 128 38 43 49 56 64 73 83 93 104 115 127 139 151 163 174 185 195 204 212 219 224 227 229 229 227 223 218 210 200 189 176 162 147 132 116 100 85 71 58 47 37 31 27 26 27 32 40 51 64 80 97 116 135 154 172 189 204 215 224 229 229 226 218 206 191 173 153 131 109 88 68 51 38 109 108 27 34 47 63 84 107 132 156 179 199 215 225 229 227 218 203 183 158 132 104 79 57 39 29 26 30 43 62 87 115 144 173 197 216 227 229 222 128 128 128 128 0 0 0 0
0 0 0 0 128 128 128 42 48 55 63 71 80 90 101 112 123 134 146 158 169 180 190 199 208 215 221 226 228 229 229 226 222 215 207 197 186 173 159 144 128 113 97 82 68 56 45 36 30 26 26 28 33 41 52 65 81 98 116 135 154 172 189 203 215 224 228 229 226 219 208 193 175 155 134 112 90 70 53 40 30 108 109 33 44 60 80 102 126 151 174 195 212 223 229 228 221 207 188 165 139 112 86 63 44 31 26 28 38 55 78 105 135 163 189 210 224 229 226 213 193 128 128 128 0 0 0 0
0 0 0 0 128 128 128 54 61 69 78 88 98 108 119 130 142 153 164 175 185 195 204 211 218 223 227 229 229 228 225 220 213 204 194 182 169 155 140 125 109 94 80 66 54 44 35 29 26 26 28 33 42 52 66 81 98 116 135 154 172 188 203 215 223 228 229 226 220 209 194 177 157 136 114 93 73 56 42 32 26 108 109 41 56 75 97 121 146 169 190 208 221 228 229 223 212 194 172 147 120 93 69 49 34 27 26 34 49 70 96 125 154 181 204 220 229 228 219 201 176 128 128 128 0 0 0 0
0 0 0 128 128 128 128 68 76 85 95 105 116 127 138 149 160 171 181 191 200 208 215 221 225 228 229 229 227 223 218 210 201 191 179 165 151 137 121 106 91 77 64 52 42 34 29 26 26 28 34 42 53 66 82 99 117 135 154 172 188 202 214 223 228 229 227 220 210 196 179 160 139 117 96 76 58 43 33 27 26 109 111 53 71 93 116 140 164 186 204 218 227 229 226 215 199 178 154 128 101 76 54 38 28 26 31 43 62 87 115 144 172 196 215 226 229 223 209 186 159 128 128 128 128 0 0 0
0 0 0 128 128 128 75 84 93 103 113 124 134 145 156 166 177 187 196 204 211 218 223 227 229 229 228 226 221 215 207 198 187 175 162 148 133 118 103 88 75 62 51 41 34 28 26 26 29 34 43 54 67 82 99 117 136 154 171 188 202 214 223 228 229 227 221 211 197 181 162 141 120 99 79 61 46 34 27 26 29 111 113 67 88 111 135 159 181 200 215 225 229 227 219 204 185 161 135 109 83 61 43 31 26 28 38 55 78 105 134 162 188 209 223 229 227 215 196 170 140 109 128 128 128 0 0 0
0 0 0 128 128 128 91 101 111 121 131 142 152 163 173 183 192 200 208 215 220 225 228 229 229 228 224 219 213 204 195 184 171 158 144 129 115 100 86 72 60 49 40 33 28 26 26 29 35 44 55 68 83 100 117 136 154 171 187 202 213 222 228 229 227 222 212 199 183 164 144 123 102 81 63 48 36 28 26 28 35 112 115 83 106 129 153 176 196 212 223 229 228 222 209 191 168 143 116 91 67 48 34 26 27 34 49 70 95 124 152 179 202 219 228 229 220 204 180 152 121 91 128 128 128 0 0 0
0 0 128 128 128 128 109 119 129 139 149 159 169 179 188 197 205 212 218 223 226 229 229 229 226 223 217 210 201 191 180 168 154 140 126 111 97 83 70 58 47 39 32 27 26 26 30 36 44 55 68 84 100 118 136 154 171 187 201 213 222 227 229 228 222 213 200 185 166 146 125 104 84 66 50 38 29 26 27 33 44 115 118 101 124 148 171 191 208 221 228 229 224 213 196 175 151 124 98 74 53 37 28 26 31 43 62 86 114 142 170 194 214 226 229 225 211 190 164 133 103 74 128 128 128 128 0 0
0 0 128 128 128 117 126 136 146 156 166 176 185 194 202 209 215 221 225 228 229 229 228 225 221 215 207 198 188 176 164 150 137 122 108 94 80 67 56 46 37 31 27 26 26 30 36 45 56 69 84 101 118 136 154 171 187 201 213 221 227 229 228 223 214 202 186 169 149 128 107 87 68 52 39 30 26 26 32 42 56 118 122 119 142 165 187 205 218 227 229 226 217 201 182 158 132 106 81 59 42 30 26 28 38 55 77 104 132 160 186 207 222 229 227 217 199 175 146 115 85 59 39 128 128 128 0 0
0 0 128 128 128 134 144 154 163 173 182 191 199 206 213 218 223 226 229 229 229 227 223 218 212 204 195 184 173 160 147 133 119 105 91 77 65 54 44 36 30 27 26 27 30 37 46 57 70 85 101 118 136 153 170 186 200 212 221 227 229 228 223 215 203 188 171 152 131 110 90 71 55 41 32 26 26 30 39 53 70 121 125 137 160 182 200 215 225 229 228 220 206 188 165 140 114 89 66 47 33 26 27 34 48 69 94 122 150 177 200 217 227 229 222 207 185 158 127 97 69 47 32 128 128 128 0 0
0 0 128 128 128 152 161 170 179 188 196 203 210 216 221 225 228 229 229 228 226 222 216 209 201 191 181 169 156 143 129 115 101 88 75 63 52 43 35 30 26 26 27 31 37 46 57 70 85 101 118 136 153 170 186 200 212 221 227 229 229 224 216 205 190 173 154 134 113 93 74 57 43 33 27 26 29 37 50 66 86 124 128 154 176 196 212 223 229 229 223 211 194 172 148 122 97 73 52 37 28 26 31 43 61 85 111 140 167 192 212 224 229 226 214 195 169 140 109 80 55 37 27 128 128 128 0 0
0 128 128 128 128 168 177 185 193 201 208 214 219 223 227 229 229 229 227 224 220 214 206 198 188 177 165 152 139 126 112 98 85 72 61 50 42 34 29 26 26 27 31 38 47 58 71 86 102 119 136 153 170 185 199 211 220 226 229 229 225 217 206 192 175 157 137 116 96 77 60 46 35 28 26 28 35 47 62 81 103 127 131 171 191 208 220 228 229 225 215 199 179 156 130 105 80 59 42 30 26 28 38 54 76 101 129 157 183 205 220 229 228 220 203 180 152 122 92 65 44 30 26 128 128 128 128 0
0 128 128 128 175 183 191 198 205 212 217 222 225 228 229 229 228 226 222 217 211 203 194 184 173 161 149 135 122 108 95 82 70 59 49 40 34 29 26 26 28 32 39 48 59 72 86 102 119 136 153 170 185 199 211 220 226 229 229 225 218 128 128 128 128 128 128 99 80 63 48 36 29 26 27 33 44 58 76 97 120 130 135 186 204 218 226 229 227 218 204 186 163 138 113 88 65 47 33 26 26 34 47 67 92 119 147 174 197 215 226 229 224 211 190 164 135 104 76 52 35 26 27 38 128 128 128 0
0 128 128 128 189 196 203 210 215 220 224 227 229 229 229 227 224 220 215 208 200 191 181 169 157 145 132 118 105 92 79 68 57 47 39 33 28 26 26 28 32 39 48 59 72 87 102 119 136 153 169 185 198 210 219 226 229 229 128 128 128 128 128 128 128 128 128 128 128 128 38 30 26 26 31 41 55 72 92 114 137 134 138 200 214 224 229 228 221 209 192 171 147 121 96 72 52 37 28 26 30 42 59 82 108 136 164 189 209 223 229 227 217 200 176 147 117 88 62 41 29 26 32 47 128 128 128 0
0 128 128 128 201 208 213 218 223 226 228 229 229 228 226 223 218 212 205 197 187 177 166 154 141 128 115 102 89 77 65 55 46 38 32 28 26 26 28 33 40 49 60 73 87 103 119 136 153 169 184 198 210 219 225 229 229 128 128 128 128 128 128 128 128 128 128 128 128 128 128 26 26 30 38 51 68 87 109 131 154 137 140 211 222 228 229 224 213 198 178 154 129 104 80 59 42 31 26 28 37 52 73 98 126 153 179 202 218 228 229 222 208 186 160 130 100 72 49 33 26 28 39 59 128 128 128 0
0 128 128 128 212 217 221 225 227 229 229 229 227 225 221 215 209 202 193 183 173 162 150 137 124 111 99 86 74 63 53 44 37 31 27 26 26 29 33 40 49 60 73 88 103 119 136 152 169 184 197 209 218 225 229 128 128 128 128 128 128 128 128 128 128 128 128 128 128 128 128 128 128 36 48 63 82 103 126 148 170 139 142 219 227 229 226 217 203 184 162 138 112 88 66 47 34 27 26 33 46 65 88 115 143 170 193 212 225 229 226 215 196 171 143 113 84 59 39 28 26 33 49 73 128 128 128 0
0 128 128 128 220 224 226 228 229 229 228 226 223 218 213 206 198 189 180 169 158 146 133 121 108 95 83 72 61 51 43 36 30 27 26 26 29 34 41 50 61 74 88 103 119 136 152 168 183 197 208 218 225 229 128 128 128 128 128 128 128 128 128 128 128 128 128 128 128 128 128 128 128 128 59 77 98 120 142 164 185 142 144 225 229 228 221 208 191 170 146 121 96 73 53 38 28 26 29 40 57 79 104 132 159 184 205 220 228 228 220 205 182 155 126 96 69 47 32 26 29 41 61 88 128 128 128 0
128 128 128 136 226 228 229 229 229 227 225 221 216 210 203 195 186 176 165 154 142 130 117 105 92 80 69 59 49 41 35 30 27 26 26 29 34 42 51 62 74 88 104 119 136 152 168 183 196 208 217 224 228 229 128 128 128 128 128 128 128 128 128 128 128 128 128 128 128 128 128 128 128 128 73 92 114 136 159 179 198 143 145 229 229 223 213 197 177 154 129 104 81 60 43 31 26 27 35 50 70 94 121 149 175 197 215 226 229 225 212 193 168 139 109 81 56 38 27 26 34 51 75 104 136 128 128 128
128 128 128 227 229 229 229 228 226 223 218 213 207 199 191 182 172 161 150 138 126 114 101 89 78 67 57 48 40 34 29 26 26 27 30 35 42 51 62 75 89 104 120 136 152 167 182 196 207 217 224 228 229 128 128 128 128 128 128 128 128 128 128 128 128 128 128 128 128 128 128 128 128 128 128 108 130 153 174 193 209 145 146 229 226 217 202 184 162 138 113 89 67 48 35 27 26 32 44 62 84 110 138 164 189 209 222 229 228 219 202 179 152 122 93 67 45 31 26 29 42 63 90 121 153 128 128 128
128 128 128 229 229 229 227 224 221 216 210 204 196 187 178 168 157 146 134 122 110 98 86 75 65 55 46 39 33 29 26 26 27 30 35 43 52 63 75 89 104 120 136 151 167 182 195 207 216 223 228 229 128 128 128 128 128 128 128 128 128 128 128 128 128 128 128 128 128 128 128 128 128 128 128 128 146 168 188 204 217 146 147 228 220 208 191 170 146 122 97 74 54 39 29 26 29 38 54 75 100 127 154 179 201 217 227 229 223 210 190 164 136 106 78 54 37 27 26 35 52 76 106 137 168 128 128 128
128 128 128 229 228 226 222 218 213 207 200 192 184 174 164 153 142 130 118 107 95 83 73 62 53 45 38 32 28 26 26 27 31 36 43 53 63 76 89 104 120 135 151 166 181 194 206 216 223 228 229 228 128 128 128 128 128 128 128 128 128 128 128 128 128 128 128 128 128 128 128 128 128 128 128 128 162 182 200 214 224 147 146 223 212 197 177 155 130 106 82 61 44 32 26 27 34 47 66 89 116 143 169 192 211 224 229 227 217 199 176 149 119 91 65 44 30 26 30 43 64 91 122 154 183 128 128 128
128 128 128 227 224 220 216 210 204 197 189 180 170 160 149 138 126 115 103 92 81 70 60 51 43 37 31 28 26 26 27 31 37 44 53 64 76 90 104 120 135 151 166 180 194 205 215 222 227 229 229 225 128 128 128 128 128 128 128 128 128 128 128 128 128 128 128 128 128 128 128 128 128 128 128 128 176 195 210 221 228 147 146 216 202 184 163 139 114 90 68 50 36 28 26 30 41 58 80 105 132 158 183 204 219 228 229 222 208 187 161 133 104 76 53 36 27 27 35 53 77 107 138 169 196 128 128 128
128 128 128 222 218 213 207 200 193 185 176 166 156 145 134 123 111 100 89 78 68 58 49 42 36 31 27 26 26 28 31 37 44 54 64 77 90 104 120 135 150 166 180 193 205 214 222 227 229 229 225 128 128 128 128 128 128 128 128 128 128 128 128 128 128 128 128 128 128 128 128 128 128 128 128 128 128 206 218 226 229 146 145 208 191 171 148 123 99 76 56 41 30 26 28 36 51 70 94 120 147 173 196 213 225 229 226 215 197 174 146 117 88 63 43 30 26 30 43 65 92 122 154 183 207 128 128 128
128 128 128 215 210 204 197 189 181 172 162 152 141 130 119 108 97 86 75 65 56 48 41 35 30 27 26 26 28 32 38 45 54 65 77 90 105 120 135 150 165 179 192 204 214 221 227 229 229 226 220 128 128 128 128 128 128 128 128 128 128 128 128 128 128 128 128 128 128 128 128 128 128 128 128 128 128 215 224 229 229 145 143 197 178 156 132 108 84 63 46 33 27 26 32 44 62 84 109 136 162 186 206 221 228 229 221 206 185 159 131 102 74 52 35 27 27 36 53 78 107 138 169 195 216 128 128 128
128 128 128 207 200 193 185 177 168 158 148 137 126 115 104 93 83 73 63 54 46 39 34 29 27 26 26 28 32 38 46 55 65 77 91 105 119 135 150 164 179 192 203 213 221 226 229 229 226 221 213 128 128 128 128 128 128 128 128 128 128 128 128 128 128 128 128 128 128 128 128 128 128 128 128 128 128 222 228 229 226 144 142 185 164 141 117 93 71 52 38 29 26 29 38 54 74 98 124 151 176 198 215 226 229 225 214 195 172 144 115 87 62 42 30 26 30 44 65 92 122 153 182 206 222 128 128 128
128 128 128 197 189 181 173 163 154 144 133 122 112 101 90 80 70 61 52 45 38 33 29 26 26 26 29 33 39 46 55 66 78 91 105 119 134 149 164 178 191 202 212 220 226 229 229 227 222 214 204 128 128 128 128 128 128 128 128 128 128 128 128 128 128 128 128 128 128 128 128 128 128 128 128 128 128 226 229 227 220 143 140 172 150 126 102 79 59 43 32 26 27 34 47 65 88 113 140 166 189 208 222 229 228 220 205 183 157 129 100 73 51 35 26 27 36 53 78 107 138 168 195 215 227 128 128 128
128 128 128 185 177 168 159 150 139 129 119 108 97 87 77 68 59 50 43 37 32 28 26 26 26 29 33 39 47 56 66 78 91 105 119 134 149 163 177 190 202 212 220 225 229 229 227 223 215 205 193 128 128 128 128 128 128 128 128 128 128 128 128 128 128 128 128 128 128 128 128 128 128 128 128 128 128 229 229 223 213 141 137 158 135 111 88 67 49 35 28 26 30 41 57 78 102 128 154 179 200 217 227 229 225 213 194 170 143 114 86 61 42 30 26 30 44 65 91 122 153 181 205 222 229 128 128 128
128 128 128 173 164 155 145 135 125 115 104 94 84 74 65 57 49 42 36 31 28 26 26 27 29 34 40 47 56 67 78 91 105 119 134 148 163 176 189 201 211 219 225 228 229 228 224 217 207 195 181 128 128 128 128 128 128 128 128 128 128 128 128 128 128 128 128 128 128 128 128 128 128 128 128 128 128 229 226 217 204 139 135 144 120 97 75 55 40 30 26 27 35 49 68 91 116 143 168 191 210 223 229 228 219 204 182 156 128 99 73 51 35 26 27 36 53 77 106 137 167 194 214 226 229 128 128 128
128 128 128 160 151 141 131 121 111 101 91 81 72 63 55 47 41 35 31 28 26 26 27 30 34 40 48 57 67 79 91 105 119 133 148 162 176 188 200 210 218 224 228 229 228 224 218 209 197 184 168 152 128 128 128 128 128 128 128 128 128 128 128 128 128 128 128 128 128 128 128 128 128 128 128 128 229 228 221 210 194 136 132 130 106 83 63 46 34 27 26 31 43 59 81 105 131 157 181 202 218 227 229 224 212 193 169 142 113 85 61 42 30 26 30 43 64 90 120 151 180 204 221 229 227 128 128 128
128 128 128 147 137 127 117 108 98 88 78 69 61 53 46 39 34 30 27 26 26 27 30 35 41 48 57 67 79 91 105 119 133 147 161 175 188 199 209 218 224 228 229 229 225 219 210 199 186 171 155 138 128 128 128 128 128 128 128 128 128 128 128 128 128 128 128 128 128 128 128 128 128 128 128 128 229 224 214 200 183 134 130 115 92 71 52 38 29 26 28 37 51 71 94 119 145 171 193 211 224 229 228 219 203 181 155 127 99 73 51 35 26 27 36 52 76 104 135 165 192 213 226 229 223 128 128 128
128 128 128 133 123 114 104 94 85 76 67 59 51 44 38 33 29 27 26 26 27 30 35 41 49 58 68 79 92 105 118 133 147 161 174 187 198 208 217 223 227 229 229 226 220 212 201 189 174 158 141 124 128 128 128 128 128 128 128 128 128 128 128 128 128 128 128 128 128 128 128 128 128 128 128 128 226 219 206 190 170 131 127 101 79 59 43 32 26 26 32 44 62 83 108 134 159 183 203 219 227 229 224 211 192 169 141 113 85 61 42 30 26 30 43 63 89 119 149 178 202 220 229 228 217 128 128 128
128 128 128 119 110 100 91 82 73 64 56 49 43 37 32 29 27 26 26 28 31 36 42 49 58 68 79 92 105 118 132 146 160 173 186 197 207 216 223 227 229 229 226 221 213 203 191 177 162 145 128 110 93 128 128 128 128 128 128 128 128 128 128 128 128 128 128 128 128 128 128 128 128 128 128 228 222 212 197 178 157 129 124 88 67 50 36 28 26 29 38 53 73 96 122 148 172 194 212 224 229 227 218 202 181 155 127 99 73 51 35 27 27 35 51 74 102 133 163 190 211 225 229 224 209 128 128 128
128 128 128 106 97 88 79 70 62 54 47 41 36 32 28 26 26 26 28 31 36 42 50 58 68 80 92 105 118 132 146 159 172 185 196 207 215 222 227 229 229 227 221 214 204 192 178 163 147 131 114 97 80 65 128 128 128 128 128 128 128 128 128 128 128 128 128 128 128 128 128 128 128 128 229 225 216 203 186 166 144 126 122 76 57 41 31 26 27 33 46 64 85 110 135 161 184 204 219 228 229 224 211 192 169 142 113 86 62 42 30 26 29 42 61 87 116 147 176 200 219 228 228 219 200 128 128 128
0 128 128 128 85 76 68 60 53 46 40 35 31 28 26 26 26 28 32 36 43 50 59 69 80 92 104 118 131 145 158 172 184 195 206 214 221 226 229 229 226 221 212 202 190 176 161 145 129 113 98 82 68 55 128 128 128 128 128 128 128 128 128 128 128 128 128 128 128 128 128 128 128 128 227 220 209 193 174 153 130 124 119 64 47 35 27 26 30 40 55 75 98 123 149 174 195 213 224 229 227 218 202 181 156 128 100 74 52 36 27 26 34 50 72 100 130 160 187 209 224 229 225 212 128 128 128 0
0 128 128 128 73 65 58 51 44 39 34 30 28 26 26 26 29 32 37 43 50 59 69 80 92 104 117 131 144 158 171 183 194 205 214 221 227 229 229 225 219 210 198 185 170 155 139 123 108 93 79 66 55 45 36 128 128 128 128 128 128 128 128 128 128 128 128 128 128 128 128 128 128 229 224 214 200 182 162 140 117 121 117 54 40 30 26 27 34 47 65 87 111 137 162 185 205 219 228 229 224 211 193 169 142 114 87 63 43 31 26 29 40 59 84 113 144 173 198 217 228 229 221 203 128 128 128 0
0 128 128 128 63 56 49 43 38 33 30 27 26 26 27 29 32 37 43 51 60 69 80 92 104 117 130 144 157 170 182 193 204 213 221 227 229 229 224 217 206 194 179 163 147 130 114 99 85 72 61 51 42 35 30 26 26 128 128 128 128 128 128 128 128 128 128 128 128 128 128 228 229 226 218 206 190 171 149 127 104 119 115 46 34 27 26 30 41 56 76 99 124 150 174 196 213 224 229 227 218 203 182 157 129 101 75 53 37 27 26 33 48 70 97 127 157 184 207 223 229 226 214 193 128 128 128 0
0 128 128 128 54 47 42 37 32 29 27 26 26 27 29 33 38 44 51 60 69 80 92 104 117 130 143 156 169 181 192 203 213 221 227 229 228 223 214 202 188 172 155 137 120 104 89 75 63 53 44 37 32 28 26 26 27 32 128 128 128 128 128 128 128 128 128 128 128 128 226 229 228 222 212 197 179 159 136 114 91 117 113 39 29 26 27 35 48 66 88 112 137 163 185 205 219 228 229 224 212 193 170 144 116 89 64 45 31 26 28 39 57 81 110 140 169 195 215 227 229 222 206 183 128 128 128 0
0 128 128 128 46 40 36 32 29 27 26 26 27 29 33 38 44 52 60 70 80 91 104 116 129 142 155 168 180 191 202 213 221 227 229 228 222 212 198 182 164 146 127 109 92 77 64 54 45 38 32 28 26 26 26 28 33 39 47 59 74 128 128 128 128 128 128 203 215 224 229 229 225 216 204 187 168 146 124 101 79 115 112 33 27 26 31 41 57 77 100 125 150 174 196 213 224 229 228 219 204 183 158 131 103 77 55 38 28 26 32 46 67 93 123 153 181 204 221 229 228 217 198 171 128 128 128 0
0 128 128 128 128 35 31 28 26 26 26 27 30 34 39 45 52 60 70 80 91 103 116 128 141 154 167 179 190 201 212 221 227 229 227 221 210 195 177 157 137 117 98 81 66 54 44 37 31 28 26 26 26 28 32 36 42 49 59 71 85 103 123 143 162 181 197 211 221 227 229 227 221 210 195 177 156 134 111 89 69 113 111 29 26 28 36 49 67 88 112 138 162 185 205 219 227 229 224 212 195 172 146 118 91 66 46 32 26 28 37 55 78 106 136 165 191 212 225 229 224 210 188 128 128 128 128 0
0 0 128 128 128 30 28 26 26 26 27 30 34 39 45 52 61 70 80 91 103 115 128 141 153 166 178 189 200 211 220 227 229 227 220 208 192 173 151 129 108 89 71 57 45 37 31 27 26 26 27 30 33 37 42 48 55 63 73 85 99 116 135 155 174 191 205 217 225 229 229 224 215 202 185 165 144 121 99 78 59 112 110 26 26 31 42 57 77 100 125 150 174 195 212 224 229 228 219 205 185 160 133 105 79 57 39 29 26 31 44 64 89 118 148 177 201 218 228 229 220 202 177 128 128 128 0 0
0 0 128 128 128 27 26 26 26 28 30 34 39 45 53 61 70 80 91 103 115 127 140 152 165 176 188 199 210 219 226 229 228 220 208 190 170 147 123 101 81 63 49 38 31 27 26 26 28 32 36 41 46 52 58 65 73 81 91 102 115 130 148 166 184 200 213 222 228 229 227 219 208 193 174 154 132 109 87 67 50 111 109 26 28 36 49 67 88 112 137 162 185 204 218 227 229 225 213 196 174 148 121 94 69 48 34 26 27 35 52 74 101 131 160 187 209 223 229 226 213 193 165 128 128 128 0 0
0 0 128 128 128 26 26 26 28 31 35 40 46 53 61 70 80 91 102 114 126 139 151 163 175 186 197 208 218 226 229 228 221 208 190 168 144 119 96 75 57 43 33 28 26 26 29 34 39 46 52 59 66 72 79 86 93 101 110 120 132 145 160 177 194 208 219 226 229 228 223 213 200 183 163 142 119 97 76 58 43 110 109 26 31 42 57 77 100 124 149 173 194 211 223 229 228 220 206 187 163 136 108 82 59 41 30 26 30 41 60 85 113 143 172 197 216 227 229 222 206 183 154 128 128 128 0 0
0 0 128 128 128 128 26 28 31 35 40 46 53 61 70 80 91 102 114 126 138 150 162 174 185 196 206 216 224 229 229 222 210 192 169 144 118 93 71 53 39 30 26 26 29 34 41 49 58 66 74 82 89 96 103 109 116 123 131 139 149 161 174 188 202 215 223 228 229 226 218 206 191 173 152 130 108 86 66 50 37 109 108 28 36 49 66 88 111 136 161 184 203 218 227 229 225 215 198 176 151 124 97 72 51 35 27 26 34 48 70 96 125 155 182 205 221 229 228 217 198 172 128 128 128 128 0 0
0 0 0 128 128 128 29 31 35 40 46 53 61 70 80 90 101 113 125 137 149 161 173 184 194 204 214 223 228 229 224 213 195 172 146 119 93 69 50 37 28 26 27 32 40 50 60 71 81 91 99 107 115 121 127 133 139 145 151 158 166 176 186 198 210 220 227 229 228 222 212 198 181 162 140 118 96 76 58 43 32 109 108 31 41 57 76 99 123 148 172 193 210 223 229 228 221 208 189 166 139 112 86 62 43 31 26 28 39 57 80 108 137 166 192 212 225 229 224 211 189 161 128 128 128 0 0 0
0 0 0 128 128 128 32 36 41 47 54 61 70 80 90 101 112 124 136 148 160 171 183 193 202 212 221 227 229 226 216 200 177 151 122 95 70 50 36 28 26 29 36 46 58 71 84 96 107 117 126 134 141 146 152 156 161 165 170 176 182 190 198 207 216 224 229 229 225 217 205 190 171 151 129 107 86 66 50 37 29 108 109 35 48 66 87 110 135 159 182 201 217 226 229 226 216 200 179 155 128 101 75 54 37 28 26 32 45 65 91 120 149 177 201 218 228 229 220 203 179 150 128 128 128 0 0 0
0 0 0 128 128 128 128 41 47 54 62 70 80 90 100 112 123 135 147 159 170 181 191 201 210 218 226 229 228 220 205 184 158 129 100 73 52 36 28 26 30 38 51 65 80 95 109 122 133 143 152 159 165 169 174 177 181 184 188 192 197 202 208 215 222 227 229 228 222 211 198 180 161 140 118 96 75 57 43 32 26 108 109 41 56 75 97 121 146 170 191 209 222 228 229 223 210 192 169 143 116 90 66 46 33 26 27 36 53 75 102 131 160 187 208 223 229 227 215 195 169 128 128 128 128 0 0 0
0 0 0 0 128 128 128 47 54 62 70 79 89 100 111 122 134 146 157 169 180 190 199 208 216 224 229 229 224 211 192 166 138 108 79 56 38 28 26 30 40 53 70 87 104 120 135 147 158 167 175 181 186 189 192 195 198 200 202 205 208 212 217 222 226 229 229 225 217 205 189 171 150 129 107 86 66 50 37 29 26 109 110 47 64 85 108 133 157 180 200 215 225 229 227 218 203 183 159 132 105 80 57 40 29 26 30 42 61 85 113 142 171 196 215 226 229 223 208 186 158 128 128 128 0 0 0 0
0 0 0 0 128 128 128 54 62 70 79 89 99 110 121 133 144 156 167 178 188 198 207 214 221 227 229 227 217 200 177 149 118 88 62 42 30 26 29 39 54 72 91 110 128 144 158 170 180 188 194 199 202 205 207 209 211 212 214 215 218 220 223 226 229 229 227 221 211 197 180 161 139 118 96 76 58 43 33 27 26 109 111 55 73 95 119 144 167 189 207 220 228 229 224 212 195 173 148 121 94 70 50 35 27 26 34 48 70 95 124 153 181 203 220 229 228 219 201 176 147 128 128 128 0 0 0 0
0 0 0 0 128 128 128 128 70 79 88 99 109 120 132 143 155 166 177 187 197 205 213 219 225 229 229 222 208 188 161 131 100 72 48 33 26 27 37 51 70 91 112 132 150 165 178 189 197 204 208 212 215 217 218 219 220 221 222 223 224 226 227 229 229 229 225 216 204 189 171 150 129 107 86 67 50 38 29 26 27 110 112 63 83 106 130 154 177 197 213 224 229 228 220 206 187 163 137 110 84 61 43 31 26 28 38 56 79 106 135 164 190 210 224 229 226 213 193 166 128 128 128 128 0 0 0 0
0 0 0 0 0 128 128 128 79 88 98 109 119 131 142 153 164 175 185 195 204 211 218 223 228 229 226 216 199 175 146 115 84 58 38 28 26 33 47 66 88 110 132 152 169 183 195 204 210 215 219 221 223 224 225 226 226 226 227 227 228 229 229 229 229 226 221 211 197 180 161 140 118 97 77 59 44 33 27 26 30 111 114 71 93 116 140 164 186 205 219 227 229 225 215 199 178 153 126 100 75 54 37 28 26 31 44 64 89 117 146 174 198 216 227 229 222 207 184 156 128 128 128 0 0 0 0 0
0 0 0 0 0 128 128 128 128 97 108 118 129 141 152 163 173 184 193 202 210 217 222 227 229 228 222 209 188 162 131 100 71 47 32 26 29 41 59 81 105 128 150 169 185 197 207 214 219 223 225 227 228 228 229 229 229 229 229 229 229 229 229 229 227 223 216 204 189 171 151 129 108 87 68 51 38 30 26 27 33 112 115 80 103 127 151 174 194 211 223 229 229 222 209 191 168 143 116 90 66 47 33 26 27 35 51 72 99 127 156 183 205 221 229 228 218 200 175 128 128 128 128 0 0 0 0 0
0 0 0 0 0 0 128 128 128 107 117 128 139 150 161 172 182 192 201 209 215 221 225 229 229 226 217 201 178 149 118 87 59 39 28 26 34 50 71 95 120 144 165 183 197 208 216 222 225 227 229 229 229 229 229 229 229 229 229 229 229 229 228 227 224 219 210 197 181 161 141 119 98 78 60 45 34 27 26 29 38 113 116 89 113 137 161 183 202 217 226 229 227 217 202 182 158 132 106 80 58 41 30 26 29 40 58 81 109 138 166 191 212 225 229 225 213 192 166 128 128 128 0 0 0 0 0 0
0 0 0 0 0 0 128 128 128 128 127 138 149 160 170 180 190 199 207 214 220 225 228 229 228 223 211 192 167 138 106 76 51 33 26 28 40 59 82 108 134 157 177 194 207 216 222 226 228 229 229 229 229 229 228 228 228 228 228 228 227 227 225 223 220 214 204 190 172 152 131 109 89 69 53 39 30 26 26 32 43 114 118 99 123 147 170 191 208 221 228 229 224 212 195 174 149 122 96 72 51 36 27 26 32 46 66 91 119 148 175 199 217 227 229 222 207 184 128 128 128 128 0 0 0 0 0 0
0 0 0 0 0 0 0 128 128 128 136 147 158 168 179 188 197 205 213 219 224 227 229 229 227 219 205 184 158 127 96 67 44 30 26 31 46 67 93 119 145 168 187 202 213 221 226 228 229 229 229 228 227 227 226 226 226 226 226 225 225 224 222 219 215 208 197 182 163 142 121 100 80 62 46 35 28 26 28 36 49 116 120 109 133 156 179 198 214 225 229 228 220 206 187 164 139 112 87 63 45 32 26 27 36 52 74 100 129 158 184 206 221 229 228 218 200 175 128 128 128 0 0 0 0 0 0 0
0 0 0 0 0 0 0 128 128 128 128 156 167 177 186 195 204 211 217 222 226 229 229 228 224 214 199 176 149 118 87 60 39 28 26 35 52 75 101 128 153 176 194 208 218 224 228 229 229 229 228 226 225 224 224 223 223 223 223 222 221 220 218 215 210 202 190 173 154 133 111 91 71 55 41 31 26 26 31 41 55 117 121 118 142 166 187 205 219 227 229 226 215 200 179 155 129 103 78 56 39 29 26 30 41 59 83 110 139 167 192 212 225 229 225 213 193 128 128 128 128 0 0 0 0 0 0 0
0 0 0 0 0 0 0 0 128 128 128 165 175 184 194 202 209 216 221 225 228 229 229 227 221 210 192 169 141 110 80 54 36 26 27 38 57 81 108 135 160 182 199 212 221 226 229 229 229 228 226 224 223 222 221 220 220 220 220 219 218 216 214 210 204 195 182 165 144 123 102 82 64 48 36 29 26 27 34 46 62 119 123 128 152 174 194 211 223 229 229 223 210 193 171 146 119 93 70 50 35 27 26 33 47 67 92 120 148 176 199 217 227 229 222 207 185 128 128 128 0 0 0 0 0 0 0 0
0 0 0 0 0 0 0 0 128 128 128 128 182 192 200 208 214 220 224 228 229 229 228 224 217 205 186 163 134 104 75 50 33 26 28 41 60 85 113 140 164 185 202 214 222 227 229 229 228 227 225 223 221 220 219 218 218 217 217 216 215 213 210 205 198 189 175 156 135 114 93 74 57 43 33 27 26 30 39 52 70 121 125 137 160 182 201 216 226 229 227 219 204 185 162 137 110 85 62 44 31 26 27 37 53 74 101 129 157 184 206 221 229 228 218 201 128 128 128 128 0 0 0 0 0 0 0 0
0 0 0 0 0 0 0 0 0 128 128 128 190 198 206 213 219 223 227 229 229 229 226 222 213 200 181 157 129 99 71 48 32 26 29 42 63 88 115 142 166 187 203 215 223 228 229 229 228 226 224 222 220 218 217 216 216 215 214 213 212 209 206 200 193 182 167 147 126 105 85 66 51 38 30 26 27 33 43 59 77 122 127 146 169 190 207 220 228 229 225 214 198 177 153 127 101 77 55 39 29 26 30 41 59 83 110 138 166 191 211 224 229 226 214 194 128 128 128 0 0 0 0 0 0 0 0 0
0 0 0 0 0 0 0 0 0 128 128 128 128 204 211 217 222 226 228 229 229 227 224 218 209 195 176 152 124 95 68 46 31 26 30 43 64 89 116 143 167 187 204 215 223 228 229 229 228 226 224 221 219 218 216 215 214 213 212 211 209 206 202 196 187 175 159 138 117 97 77 60 45 34 27 26 28 36 49 65 85 124 128 155 177 197 212 224 229 228 222 209 191 169 144 118 93 69 49 35 27 26 33 46 66 91 119 147 174 198 216 227 229 223 209 128 128 128 128 0 0 0 0 0 0 0 0 0
0 0 0 0 0 0 0 0 0 0 128 128 128 128 216 221 225 228 229 229 228 225 220 214 205 190 171 147 120 92 66 45 31 26 30 43 63 88 115 141 165 186 202 214 222 227 229 229 228 226 224 222 220 218 216 215 214 212 211 209 207 203 198 191 182 168 150 130 109 89 70 53 40 31 26 26 31 41 55 73 93 125 130 163 184 203 217 226 229 227 218 204 184 161 136 110 84 62 44 31 26 27 36 52 74 99 128 156 182 204 220 228 228 220 128 128 128 128 0 0 0 0 0 0 0 0 0 0
0 0 0 0 0 0 0 0 0 0 0 128 128 128 219 224 227 229 229 229 226 222 217 210 200 186 167 143 117 90 65 44 31 26 30 42 62 86 112 138 162 183 200 212 221 226 229 229 229 227 225 223 221 219 217 215 214 212 210 208 205 201 195 187 176 161 142 121 101 81 63 48 36 29 26 27 34 45 61 80 102 127 131 171 191 208 221 228 229 224 214 198 177 153 127 101 77 56 39 29 26 29 41 58 81 108 136 164 189 210 223 229 227 216 128 128 128 0 0 0 0 0 0 0 0 0 0 0
0 0 0 0 0 0 0 0 0 0 0 128 128 128 128 226 228 229 229 227 224 219 213 205 195 181 162 140 115 89 64 44 31 26 29 40 59 82 107 133 157 178 196 209 218 225 228 229 229 228 226 224 222 220 218 216 215 213 210 207 204 199 192 183 170 154 134 113 93 74 57 43 33 27 26 29 38 51 67 87 110 129 133 178 198 213 224 229 228 222 209 191 169 145 119 93 70 50 35 27 26 32 45 65 89 116 145 172 196 214 226 229 224 128 128 128 128 0 0 0 0 0 0 0 0 0 0 0
0 0 0 0 0 0 0 0 0 0 0 0 128 128 128 128 229 229 228 225 221 215 208 200 190 176 158 137 113 88 65 45 32 26 28 38 55 77 102 127 151 172 190 204 215 222 227 229 229 229 228 226 224 222 220 218 216 213 211 207 203 197 189 178 164 146 126 105 85 67 51 39 30 26 26 32 42 56 74 95 118 130 134 185 203 217 226 229 227 218 204 185 162 136 110 85 63 45 32 26 27 35 50 71 97 125 153 179 202 219 228 229 128 128 128 128 0 0 0 0 0 0 0 0 0 0 0 0
0 0 0 0 0 0 0 0 0 0 0 0 0 128 128 128 128 229 226 223 218 211 203 194 184 171 154 134 111 88 65 46 33 26 27 36 51 71 95 119 143 165 183 198 210 219 224 228 229 229 229 227 226 224 222 220 217 215 211 207 202 195 186 174 158 138 118 97 78 61 46 35 28 26 28 35 46 62 81 103 126 132 136 192 209 221 228 229 225 214 198 178 154 128 103 78 57 40 29 26 29 39 56 78 105 133 161 186 207 222 229 128 128 128 128 0 0 0 0 0 0 0 0 0 0 0 0 0
0 0 0 0 0 0 0 0 0 0 0 0 0 0 128 128 128 128 224 220 214 207 198 188 177 165 149 131 109 87 66 47 34 26 26 33 47 65 87 111 134 156 175 191 204 214 221 226 228 229 229 229 227 226 224 222 219 216 212 207 201 193 183 169 151 131 110 90 71 55 42 32 27 26 30 38 51 68 88 110 134 133 137 198 213 224 229 228 222 210 192 171 146 121 95 71 51 36 28 26 31 43 62 85 112 141 168 193 212 225 128 128 128 128 0 0 0 0 0 0 0 0 0 0 0 0 0 0
0 0 0 0 0 0 0 0 0 0 0 0 0 0 128 128 128 128 222 217 210 202 193 182 171 158 144 127 107 87 67 49 35 27 26 31 43 59 79 102 124 146 166 183 197 208 216 222 226 228 229 229 229 227 226 223 221 217 213 208 200 191 179 163 144 123 103 83 65 50 38 30 26 27 32 42 57 75 95 118 141 134 138 203 217 226 229 227 219 205 186 164 139 113 88 65 46 33 26 26 34 48 68 93 120 148 175 198 216 227 128 128 128 128 0 0 0 0 0 0 0 0 0 0 0 0 0 0
0 0 0 0 0 0 0 0 0 0 0 0 0 0 0 128 128 128 128 213 206 197 187 176 164 151 138 123 105 86 67 50 37 28 26 29 39 53 71 92 114 135 155 173 188 201 210 218 223 226 228 229 229 229 227 225 222 219 214 207 199 188 174 156 136 116 96 77 60 45 35 28 26 28 35 46 62 81 102 125 149 136 139 208 220 228 229 225 215 200 180 157 131 105 81 59 42 31 26 28 37 53 74 100 128 156 182 204 220 128 128 128 128 0 0 0 0 0 0 0 0 0 0 0 0 0 0 0
0 0 0 0 0 0 0 0 0 0 0 0 0 0 0 0 128 128 128 128 201 192 181 170 158 145 131 117 102 84 67 51 38 29 26 28 35 48 64 83 104 124 144 162 179 192 203 212 219 223 227 229 229 229 228 226 224 220 214 207 197 185 168 149 129 109 89 71 54 41 32 27 26 30 38 51 68 88 110 133 156 137 140 212 223 229 229 223 211 194 173 149 124 98 75 54 38 29 26 30 41 58 81 107 135 163 188 208 128 128 128 128 0 0 0 0 0 0 0 0 0 0 0 0 0 0 0 0
0 0 0 0 0 0 0 0 0 0 0 0 0 0 0 0 0 128 128 128 128 186 176 164 151 138 125 111 97 82 66 52 39 30 26 26 32 43 57 75 94 114 133 152 168 183 195 205 213 220 224 227 229 229 229 227 225 220 214 206 195 180 162 142 122 102 83 65 50 38 30 26 26 32 42 56 74 94 116 140 162 138 141 216 225 229 228 220 207 189 167 142 117 92 69 49 35 27 26 32 45 64 87 114 142 169 193 128 128 128 128 0 0 0 0 0 0 0 0 0 0 0 0 0 0 0 0 0
0 0 0 0 0 0 0 0 0 0 0 0 0 0 0 0 0 0 128 128 128 128 170 158 145 132 118 105 91 78 65 51 40 31 26 26 30 39 51 67 85 104 123 141 158 173 187 198 208 215 221 225 228 229 229 228 225 220 213 204 191 174 156 136 115 96 77 60 46 35 28 26 28 34 46 61 80 101 123 146 169 139 142 219 227 229 226 217 202 183 161 136 110 85 63 45 32 26 27 35 49 69 94 121 149 176 128 128 128 128 0 0 0 0 0 0 0 0 0 0 0 0 0 0 0 0 0 0
0 0 0 0 0 0 0 0 0 0 0 0 0 0 0 0 0 0 0 128 128 128 128 152 139 125 112 98 86 73 61 50 40 32 27 26 29 36 47 61 77 95 113 131 148 164 179 191 202 210 218 223 227 229 229 228 225 220 212 200 185 168 149 129 109 89 71 55 42 32 27 26 29 37 50 66 85 107 130 153 175 140 143 222 228 229 224 214 198 177 154 129 103 79 58 41 30 26 28 38 53 75 100 128 156 128 128 128 128 0 0 0 0 0 0 0 0 0 0 0 0 0 0 0 0 0 0 0
0 0 0 0 0 0 0 0 0 0 0 0 0 0 0 0 0 0 0 0 128 128 128 128 128 119 106 93 80 68 57 47 39 31 27 26 28 34 43 56 71 87 105 122 140 156 171 184 196 206 214 221 226 228 229 228 225 219 209 196 180 162 143 123 103 83 66 51 39 30 26 26 31 41 54 71 91 114 136 159 180 141 144 224 229 228 222 210 193 172 148 122 97 73 53 38 28 26 30 41 58 81 107 128 128 128 128 128 0 0 0 0 0 0 0 0 0 0 0 0 0 0 0 0 0 0 0 0
0 0 0 0 0 0 0 0 0 0 0 0 0 0 0 0 0 0 0 0 0 128 128 128 128 128 100 87 75 63 53 44 36 31 27 26 27 33 41 52 66 81 98 115 132 149 165 179 191 203 212 219 225 228 229 228 224 216 205 191 175 156 137 117 97 78 61 47 36 28 26 27 33 44 59 77 97 120 143 165 186 142 144 226 229 227 219 206 188 166 141 116 91 68 49 35 27 26 32 44 63 86 128 128 128 128 128 0 0 0 0 0 0 0 0 0 0 0 0 0 0 0 0 0 0 0 0 0
0 0 0 0 0 0 0 0 0 0 0 0 0 0 0 0 0 0 0 0 0 0 128 128 128 128 128 82 70 59 49 41 34 29 26 26 27 32 40 50 63 78 94 110 127 144 160 175 188 200 211 219 225 228 229 227 222 213 201 186 169 151 131 111 91 73 57 43 33 27 26 28 36 48 63 82 103 126 149 171 191 142 145 227 229 226 216 202 183 160 135 110 85 63 45 33 26 27 34 48 68 128 128 128 128 128 0 0 0 0 0 0 0 0 0 0 0 0 0 0 0 0 0 0 0 0 0 0
0 0 0 0 0 0 0 0 0 0 0 0 0 0 0 0 0 0 0 0 0 0 0 128 128 128 128 128 65 55 46 38 32 28 26 26 28 33 40 50 62 76 92 108 125 142 158 173 187 200 211 219 226 229 229 226 219 210 197 181 164 145 125 105 86 68 52 40 31 26 26 30 39 51 68 87 109 132 154 176 195 143 145 228 229 224 213 198 178 154 129 104 80 59 42 31 26 28 37 52 128 128 128 128 128 0 0 0 0 0 0 0 0 0 0 0 0 0 0 0 0 0 0 0 0 0 0 0
0 0 0 0 0 0 0 0 0 0 0 0 0 0 0 0 0 0 0 0 0 0 0 0 0 128 128 128 128 128 43 35 30 27 26 26 30 35 43 53 64 78 93 109 126 143 159 175 189 202 213 221 227 229 229 224 217 206 193 177 159 139 119 100 81 63 49 37 29 26 27 32 42 55 73 93 115 137 160 181 199 144 146 229 228 222 210 193 172 149 124 98 75 55 39 29 26 29 128 128 128 128 128 0 0 0 0 0 0 0 0 0 0 0 0 0 0 0 0 0 0 0 0 0 0 0 0 0
0 0 0 0 0 0 0 0 0 0 0 0 0 0 0 0 0 0 0 0 0 0 0 0 0 0 128 128 128 128 128 33 29 26 26 27 31 37 46 56 68 82 97 114 130 147 163 179 193 205 216 223 228 229 228 223 214 203 188 172 153 134 114 94 76 59 45 35 28 26 27 34 45 59 77 98 120 143 165 186 203 144 146 229 227 220 207 189 167 143 118 93 70 51 36 28 26 128 128 128 128 128 0 0 0 0 0 0 0 0 0 0 0 0 0 0 0 0 0 0 0 0 0 0 0 0 0 0
0 0 0 0 0 0 0 0 0 0 0 0 0 0 0 0 0 0 0 0 0 0 0 0 0 0 0 128 128 128 128 128 128 26 26 28 33 40 49 60 73 87 102 119 135 152 168 183 197 209 218 225 229 229 227 221 211 199 184 167 148 129 109 89 71 56 42 33 27 26 29 36 48 63 82 103 125 148 170 190 207 145 146 229 226 217 203 185 162 138 113 88 66 47 34 128 128 128 128 128 128 0 0 0 0 0 0 0 0 0 0 0 0 0 0 0 0 0 0 0 0 0 0 0 0 0 0 0
0 0 0 0 0 0 0 0 0 0 0 0 0 0 0 0 0 0 0 0 0 0 0 0 0 0 0 0 0 128 128 128 128 128 128 30 35 43 52 64 77 92 107 124 140 157 173 187 200 212 220 226 229 229 225 218 208 195 180 162 143 124 104 85 67 52 40 31 26 26 30 38 51 67 87 108 131 153 175 194 210 145 146 229 225 215 200 180 157 133 107 83 62 128 128 128 128 128 128 0 0 0 0 0 0 0 0 0 0 0 0 0 0 0 0 0 0 0 0 0 0 0 0 0 0 0 0 0
0 0 0 0 0 0 0 0 0 0 0 0 0 0 0 0 0 0 0 0 0 0 0 0 0 0 0 0 0 0 128 128 128 128 128 128 128 45 55 67 81 96 112 128 145 161 177 191 204 214 222 227 229 228 224 216 205 192 176 158 139 119 99 80 63 49 37 29 26 26 32 41 54 71 91 113 136 158 179 198 213 145 146 229 223 212 196 176 153 128 102 128 128 128 128 128 128 128 0 0 0 0 0 0 0 0 0 0 0 0 0 0 0 0 0 0 0 0 0 0 0 0 0 0 0 0 0 0
0 0 0 0 0 0 0 0 0 0 0 0 0 0 0 0 0 0 0 0 0 0 0 0 0 0 0 0 0 0 0 0 128 128 128 128 128 128 128 71 85 100 116 133 149 166 181 195 207 217 224 228 229 227 222 214 202 188 171 153 134 114 95 76 60 46 35 28 26 27 33 44 58 76 96 118 140 162 183 201 215 146 147 228 221 209 192 171 148 128 128 128 128 128 128 128 0 0 0 0 0 0 0 0 0 0 0 0 0 0 0 0 0 0 0 0 0 0 0 0 0 0 0 0 0 0 0 0
0 0 0 0 0 0 0 0 0 0 0 0 0 0 0 0 0 0 0 0 0 0 0 0 0 0 0 0 0 0 0 0 0 0 128 128 128 128 128 128 128 105 121 137 154 170 184 198 209 219 225 229 229 226 220 211 199 184 167 149 129 110 90 72 56 43 33 27 26 28 35 46 61 80 100 122 145 167 187 204 217 146 147 227 219 206 189 128 128 128 128 128 128 128 0 0 0 0 0 0 0 0 0 0 0 0 0 0 0 0 0 0 0 0 0 0 0 0 0 0 0 0 0 0 0 0 0 0
0 0 0 0 0 0 0 0 0 0 0 0 0 0 0 0 0 0 0 0 0 0 0 0 0 0 0 0 0 0 0 0 0 0 0 0 128 128 128 128 128 128 128 128 158 173 188 201 212 220 226 229 229 225 219 209 196 181 163 145 125 105 86 69 53 41 32 27 26 29 37 49 65 83 104 127 149 171 190 207 219 146 147 226 128 128 128 128 128 128 128 128 0 0 0 0 0 0 0 0 0 0 0 0 0 0 0 0 0 0 0 0 0 0 0 0 0 0 0 0 0 0 0 0 0 0 0 0
0 0 0 0 0 0 0 0 0 0 0 0 0 0 0 0 0 0 0 0 0 0 0 0 0 0 0 0 0 0 0 0 0 0 0 0 0 0 128 128 128 128 128 128 128 128 128 204 214 222 227 229 228 224 217 206 193 177 160 141 121 101 83 66 51 39 30 26 26 30 39 52 68 87 109 131 153 175 194 210 221 128 128 128 128 128 128 128 128 128 0 0 0 0 0 0 0 0 0 0 0 0 0 0 0 0 0 0 0 0 0 0 0 0 0 0 0 0 0 0 0 0 0 0 0 0 0 0
0 0 0 0 0 0 0 0 0 0 0 0 0 0 0 0 0 0 0 0 0 0 0 0 0 0 0 0 0 0 0 0 0 0 0 0 0 0 0 0 128 128 128 128 128 128 128 128 128 128 128 229 228 223 215 204 190 174 156 137 117 98 79 62 48 37 29 26 26 32 41 54 71 91 112 135 157 128 128 128 128 128 128 128 128 128 128 128 0 0 0 0 0 0 0 0 0 0 0 0 0 0 0 0 0 0 0 0 0 0 0 0 0 0 0 0 0 0 0 0 0 0 0 0 0 0 0 0
0 0 0 0 0 0 0 0 0 0 0 0 0 0 0 0 0 0 0 0 0 0 0 0 0 0 0 0 0 0 0 0 0 0 0 0 0 0 0 0 0 0 0 128 128 128 128 128 128 128 128 128 128 128 128 128 187 170 152 133 113 94 76 60 46 35 28 26 27 33 43 57 128 128 128 128 128 128 128 128 128 128 128 128 128 0 0 0 0 0 0 0 0 0 0 0 0 0 0 0 0 0 0 0 0 0 0 0 0 0 0 0 0 0 0 0 0 0 0 0 0 0 0 0 0 0 0 0
0 0 0 0 0 0 0 0 0 0 0 0 0 0 0 0 0 0 0 0 0 0 0 0 0 0 0 0 0 0 0 0 0 0 0 0 0 0 0 0 0 0 0 0 0 0 128 128 128 128 128 128 128 128 128 128 128 128 128 128 128 128 128 128 128 128 128 128 128 128 128 128 128 128 128 128 128 128 128 128 128 128 0 0 0 0 0 0 0 0 0 0 0 0 0 0 0 0 0 0 0 0 0 0 0 0 0 0 0 0 0 0 0 0 0 0 0 0 0 0 0 0 0 0 0 0 0 0
0 0 0 0 0 0 0 0 0 0 0 0 0 0 0 0 0 0 0 0 0 0 0 0 0 0 0 0 0 0 0 0 0 0 0 0 0 0 0 0 0 0 0 0 0 0 0 0 0 0 128 128 128 128 128 128 128 128 128 128 128 128 128 128 128 128 128 128 128 128 128 128 128 128 128 128 128 128 0 0 0 0 0 0 0 0 0 0 0 0 0 0 0 0 0 0 0 0 0 0 0 0 0 0 0 0 0 0 0 0 0 0 0 0 0 0 0 0 0 0 0 0 0 0 0 0 0 0
0 0 0 0 0 0 0 0 0 0 0 0 0 0 0 0 0 0 0 0 0 0 0 0 0 0 0 0 0 0 0 0 0 0 0 0 0 0 0 0 0 0 0 0 0 0 0 0 0 0 0 0 0 0 0 0 128 128 128 128 128 128 128 128 128 128 128 128 128 128 128 128 0 0 0 0 0 0 0 0 0 0 0 0 0 0 0 0 0 0 0 0 0 0 0 0 0 0 0 0 0 0 0 0 0 0 0 0 0 0 0 0 0 0 0 0 0 0 0 0 0 0 0 0 0 0 0 0
